// A cell that's missing has to keep its place, or the next column would be taken for it.
import ./words { holds_time, is_comment }

// What an empty cell is filled with. To a heading, it's only punctuation.
const filler = "..."

const dashes_and_dots = ["-", "‐", "‑", "‒", "–", "—", "―", "−", "_", ".", "…", "·"]

pub fn is_missing(word: Str) -> Bool { word.chars.all(c => dashes_and_dots.has("{c}")) }

// Takes off the missing cells that these words begin with, and returns whether there were any.
pub fn skip_missing(edit words: List<Text>) -> Bool {
  count = words.find_where(word => not is_missing(word)) else words.size
  words.remove_range(0, count)
  count > 0
}

// The same lines, with a word in each empty cell.
pub fn filled(text: Str) -> Text {
  // If every line has two tabs or more after its time, they only line up the columns.
  has_tab_cells = text.lines().any(
    line => holds_time(line)
      and line.trim().cut('\t').1 is some(rest)
      and not rest.starts_with("\t")
  )

  text.lines().map(line => filled_line(line, has_tab_cells)).join("\n")
}

fn filled_line(line: Str, has_tab_cells: Bool) -> Text {
  if is_comment(line) { return line }
  var text: Text = line
  for separator in [",", ";", "|", "\t"] {
    if not text.contains(separator) or (separator == "\t" and not has_tab_cells) { continue }
    var cells = text.split_text(separator).list().map(it => "{it}")
    for i in 0..cells.size - 1 {
      if is_blank(cells[i]) { cells[i] = filler }
    }

    text = cells.join(separator)
  }

  // Between spaces, only quotes can show that there's a cell.
  " {text}".replace(` "" `, " {filler} ")
}

fn is_blank(cell: Str) -> Bool { cell.replace("\"", "").replace("\u{a0}", "").is_blank() }
