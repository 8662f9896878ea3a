// Reads the time that a line begins with, as a Julian date, a modified one or a calendar date.
import time
import ../sky/dates { Notation }
import ./cells
import ./refusals { refuse }
import ./time_words
import ./words { holds_time, number_in }

pub const no_time_first = "it doesn't begin with a time"

pub fn take_time(
  edit words: List<Text>,
  is_modified: Bool,
  is_modified_if_short: Bool,
) -> Notation {
  follows_gap = cells.skip_missing(edit words)
  first = words.remove(0)
  if time.Date.parse(first.first_bytes(10)) is not none { return take_calendar(first, edit words) }

  // A dash or an empty cell before a time is only a margin. Before any other number, it's the time.
  if follows_gap and not holds_time(first) { refuse(no_time_first) }
  days = number_in(first) else refuse(no_time_first)
  if not first.has('.') { refuse("a Julian date needs a decimal point") }
  is_short = days < 100_000.0
  if is_modified or (is_short and is_modified_if_short) { return :modified(days) }

  // A short date may be modified or only cut down, and those differ by half a day.
  if is_short { refuse("write the Julian date in full, or label it MJD") }
  :julian(days)
}

fn take_calendar(first: Str, edit words: List<Text>) -> Notation {
  var text: Text = first
  if first.size == 10 {
    _ = cells.skip_missing(edit words)
    if not words.is_empty() { text.add("T{words.remove(0)}") }
  }

  if time_words.mark_as_local(words.filter(word => not cells.is_missing(word))) {
    refuse("give the time in UTC, on a 24-hour clock")
  }

  bare = text.strip_suffix("Z") else text
  moment = time.parse(text) else time.parse("{bare}Z") else time.parse("{bare}:00Z")
  :calendar(moment else refuse("write a date and its time as 2026-12-30 21:14:05"))
}
