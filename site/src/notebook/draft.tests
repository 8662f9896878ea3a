import ./refusals { Unreadable }

const algol = Draft {
  name: "Algol",
  right_ascension: "03h 08m 10.2s",
  declination: "+40:57:18",
  epoch: "2445641.5135",
  epoch_scale: :hjd,
  period: "2.867304",
}

test "a catalog entry is read, and written back the same" {
  (name, catalog) = algol.read()
  expect catalog.right_ascension.is_near(47.0425, 1e-9)
    and catalog.declination.is_near(40.955, 1e-9)
  expect catalog.period_error == 0.000005
  expect of(Star { name, catalog }).read() == (name, catalog)
}

test "a declination just south of the equator keeps its sign" {
  (name, catalog) = Draft { ..algol, declination: "-00 30 00" }.read()
  expect catalog.declination == -0.5 and of(Star { name, catalog }).declination == "−00 30 00.00"
}

test "a right ascension may be in degrees, if it says so" {
  expect Draft { ..algol, right_ascension: "12.5°" }.read().1.right_ascension == 12.5
  expect Draft { ..algol, right_ascension: "12.5h" }.read().1.right_ascension == 187.5
}

test "each field's mistakes are refused" {
  wrong = each(
    Draft { ..algol, name: " " },
    Draft { ..algol, right_ascension: "12.5" },
    Draft { ..algol, right_ascension: "24 00 00" },
    Draft { ..algol, declination: "40 61" },
    Draft { ..algol, declination: "91" },
    Draft { ..algol, epoch: "" },
    Draft { ..algol, epoch_scale: none },
    Draft { ..algol, period: "0" },
    Draft { ..algol, period_error: "-1" },
  )
  expect wrong.read() fails Unreadable { .. }
}

test "an epoch's own label wins over the choice, and editing the entry keeps that clock" {
  (label, chosen, stored) = each(
    ("HJD", TimeScale.jd, TimeScale.hjd),
    ("BJD", TimeScale.hjd, TimeScale.bjd),
    ("Geocentric", TimeScale.hjd, TimeScale.jd),
  )
  date = each("2445641.5135", "1983-11-03 00:19:26")
  (name, catalog) = Draft { ..algol, epoch: "{label} {date}", epoch_scale: chosen }.read()
  expect catalog.epoch_scale == stored
  expect of(Star { name, catalog }).read() == (name, catalog)
}

test "a declination that's marked as south isn't put in the north" {
  expect Draft { ..algol, declination: "16.7 s" }.read() fails Unreadable { .. }
}

test "a period's exponent isn't counted among its decimals" {
  expect Draft { ..algol, period: "4.1237E-01" }.read().1.period_error == 0.00005
}

test "no letter for south is read as north, or as seconds that aren't there" {
  figures = each("16.7", "16.7°", "16 42", "16° 42'", "16 42 58 ", "16° 42' 58\"")
  letter = each("s", " s", "S", " S")
  expect Draft { ..algol, declination: figures + letter }.read() fails Unreadable { .. }
  expect Draft { ..algol, declination: letter + figures }.read() fails Unreadable { .. }
}

type Digits = Int where 10_000 <= it <= 99_999

test "a period has the same uncertainty however its digits are written" (digits: Digits) {
  all = "{digits}"
  period = each("0.{all}", "{all[..1]}.{all[1..]}e-1", "{all}E-05", "0.00{all}e+2")
  expect Draft { ..algol, period }.read().1.period_error == 0.00005
}
