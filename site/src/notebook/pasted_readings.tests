import ../analysis/mirror
import ../analysis/v_nights { VNight }

test "readings are put in order, and remember their lines" {
  text =
    "JD,mag\n2451334.1,9.0\n2451234.6,9.5,0.01\n2451234.5,−9.25\n2451234.7,cloud\nHJD 2451234.4,9"
  pasted = read(text, none)
  expect pasted.scale == :jd
  expect pasted.found.map(it => (it.line, it.brightness)) == [(4, -9.25), (3, 9.5)]
  expect pasted.problems.map(it => it.line) == [2, 5, 6]
}

test "a spreadsheet's empty cell, or its decimal comma, doesn't give a wrong brightness" {
  cells = each("\t0.01", "9,418\t0.01")
  pasted = read("2451234.5\t9.5\t0.01\n2451234.6\t{cells}", :jd)
  expect pasted.found.map(it => it.brightness) == [9.5] and pasted.problems.size == 1
}

test "a brightness is the whole of its own cell, whatever separates the cells" {
  separator = each("\t", ",", ", ", ";", " ; ", "|", " | ", `","`)
  good = ["2451234.5", "12000", "35"].join(separator)
  for cell in ["", " ", `""`, `"12,345.6"`, "9,418", "-0,25"] {
    if separator == "," and cell is "9,418" | "-0,25" { continue }  // Those are two cells.
    text = "{good}\n{["2451234.6", cell, "0.01"].join(separator)}"
    pasted = read(text, :jd)
    expect (text, pasted.found.map(it => it.brightness), pasted.problems.size)
      == (text, [12000.0], 1)
  }
}

test "a dash or dots for a brightness isn't replaced by the error beside it" {
  missing = each("--", "-", "...")
  var rows = VNight {
    first: 2461399.9,
    step: 0.005,
    count: 41,
    middle: 20,
    faintest: 0.8,
    slope: 0.04,
  }.lines()

  for edit row in rows[13..17] { row = "{row.cut(' ').0} {missing}" }
  pasted = read("JD dmag err\n{rows.map(row => "{row} 0.012").join("\n")}", none)
  expect pasted.problems.map(it => it.line) == [15, 16, 17, 18]
  night = mirror.find_middle(mirror.samples(pasted.curve(:magnitude), :jd, ""), :magnitude, :jd)
  expect night.best.axis.numeral == "2461400.000000"
}

test "a dash that stands alone isn't a minus sign" {
  pasted = read("2461400.56 - 0.35\n2461400.56 -0.35", :jd)
  expect pasted.found.map(it => it.brightness) == [-0.35]
  expect pasted.problems == [Problem { line: 1, reason: "there's no brightness after the time" }]
}
