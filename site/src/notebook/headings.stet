// Follows the headings down a paste, to find what's been said about the times on each line.
import ../working/clock { TimeScale }
import ./cells
import ./clock_words { Term, parts_of, terms_in }
import ./date_labels
import ./time_words { System }
import ./words { holds_time, is_comment, words_of }

// What the heading and comment lines above some times say, taken together.
pub type Heading {
  // The clock that unlabeled times take. It's none if the heading settles nothing, for any reason.
  pub readonly scale: TimeScale? = none,

  // The same, but it outlasts the doubt that a skipped line casts. A plain "JD" can't overrule it.
  pub readonly named: TimeScale? = none,

  // The words that tell whether its dates are modified, and in which time.
  pub readonly parts: List<Text> = [],

  // The times that any of its lines say that the dates are kept in.
  pub readonly systems: List<System> = [],

  // Whether "MJD" only labels a date in it. Then it may be above full dates or short ones.
  pub readonly quotes_mjd: Bool = false,
}
  claim @scale is none or @scale == @named

// One line of a heading. One that `is_skipped` began as a time does, but may be meant as a heading.
type Note { text: Text, words: List<Text>, terms: List<Term>, is_skipped: Bool = false }

// Since the last time, there may have been a `skipped` line, and then some heading lines `above`
// the next. Doubt lasts from a skipped line until a heading that's more than a remark.
pub type Tracker {
  pub readonly heading: Heading = Heading {},
  skipped: Note? = none,
  above: List<Text> = [],
  is_in_doubt: Bool = false,
}

pub fn Tracker.new() -> Tracker { Tracker {} }

// Whether a line with these words is part of a heading, though it isn't a comment.
pub fn is_heading(words: [Text]) -> Bool {
  first = clock_words.without_clocks(words).first_where(word => not cells.is_missing(word))
    else return true
  not first[0].is_digit() and not words.any(word => (word.to_float() else 0.0) > 2_000_000.0)
}

pub fn Tracker.add_heading_line(edit self, text: Str) { @above.push(text) }

// A skipped line that names another clock may be a heading, such as "HJD (1995 to 2010)", or only a
// mistyped time. So it counts as a remark on the times below it, and casts doubt on their clock.
pub fn Tracker.add_skipped_line(edit self, text: Str) {
  if @heading.named is none and holds_time(text) { return }
  terms = terms_of(text)
  if are_silent(terms) or clock_words.settled_by_heading(terms) == @heading.named { return }
  @skipped = Note { text, words: words_of(text), terms, is_skipped: true }
  @is_in_doubt = true
}

// Puts the lines above a time in force. The heading changes nowhere else.
pub fn Tracker.reach_time(edit self, is_among_times: Bool) {
  if @skipped is none and @above.is_empty() { return }
  notes = @take_notes()
  if read_heading(notes) is some(next) {
    are_remarks = notes.all(it => it.is_remark())
    @is_in_doubt = @is_in_doubt and are_remarks
    @heading = if @is_in_doubt {
      Heading { ..next, scale: none, named: @heading.named }
    } else if are_remarks and is_among_times and next.scale != @heading.scale {
      // A remark among the times may or may not be meant for those below it.
      Heading { ..next, scale: none, named: none }
    } else {
      next
    }
  }

  systems = notes.flat_map(it => time_words.stated_by_heading(it.words))
  if not systems.is_empty() { @heading.systems = systems }
}

fn Tracker.take_notes(edit self) -> List<Note> {
  var notes = @above.map(text => Note { text, words: words_of(text), terms: terms_of(text) })
  if @skipped.take() is some(note) { notes.insert(0, note) }
  @above.clear()
  notes
}

// Whether a line names a clock only in passing, if at all: for a time or a number of its own, or
// as the plain "JD" that a comment might use for any Julian date.
fn Note.is_remark(self) -> Bool {
  @is_skipped
    or holds_time(@text)
    or @terms.all(it => it == :loose or (it == :plain and is_comment(@text)))
}

// Notes that say nothing of clocks leave the last heading in force, and give none.
fn read_heading(notes: [Note]) -> Heading? {
  terms = notes.flat_map(it => it.terms)
  if are_silent(terms) { return none }
  if clock_words.name_a_clock(terms) and not notes.any(it => names_clock_of_times(it.text)) {
    return Heading { quotes_mjd: notes.any(it => it.parts().has("mjd")) }
  }

  scale = clock_words.settled_by_heading(terms)

  // With two kinds of date, as in "JD_UTC BJD_TDB", there's no telling which words are for which.
  if scale is none and terms.any(it => it is :date(_)) { return Heading {} }
  naming = notes.filter(it => not it.terms.is_empty()).map(it => it.parts())
  dating = naming.find_last_where(parts => parts.any(it => clock_words.date_named(it) is not none))
  Heading { scale, named: scale, parts: naming[dating else (naming.size - 1)] }
}

fn Note.parts(self) -> List<Text> { parts_of(@words.join(" ")) }

fn are_silent(terms: [Term]) -> Bool { terms.all(it => it == :loose) }

fn terms_of(line: Str) -> List<Term> { phrases_of(line).flat_map(phrase => terms_in(phrase)) }

// Two words aren't beside each other if a comma or the end of a sentence comes between them.
fn phrases_of(line: Str) -> List<List<Text>> {
  phrases = line.replace("JD. ", "JD,").replace("centric. ", "centric,").replace(";", ",")
  phrases.split(',')
    .list()
    .map(phrase => words_of(phrase).flat_map(word => clock_words.apart_from_numbers(word)))
}

// Whether a line names a clock in some other way than as the label of a date in it.
fn names_clock_of_times(line: Str) -> Bool {
  phrases_of(date_labels.without_digit_commas(line))
    .any(phrase => clock_words.name_a_clock(terms_in(date_labels.without_labels(phrase))))
}
