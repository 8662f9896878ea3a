// The words that mark a timing as a primary or a secondary. README.md lists them.
import ./star { Kind }

table kind_named(words: Str) -> Kind? {
  "i" or "min i" or "p" or "pri" or "primary" => :primary
  "ii" or "min ii" or "s" or "sec" or "secondary" => :secondary
  else                                        => none
}

// Takes off the mark that these words begin with, if they do.
pub fn take_mark(edit words: List<Text>) -> Kind? {
  for size in 1..=min(2, words.size) {
    kind = kind_named(words[..size].join(" ").lower_ascii()) else continue
    words.remove_range(0, size)
    return kind
  }

  none
}

// An uncertainty may have its unit written out, as in "0.0005 d II".
pub fn take_mark_after_error(edit words: List<Text>) -> Kind? {
  if words.first() is not some("d" | "day" | "days") { return take_mark(edit words) }
  var rest = words[1..].list()
  kind = try take_mark(edit rest)
  words = rest
  kind
}
