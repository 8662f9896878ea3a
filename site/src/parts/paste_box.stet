// The parts that the forms for pasting timings and readings share.
import ../notebook/refusals { Problem }
import ../notebook/star { Kind }
import ../working/clock { TimeScale }
import ./star_form { ClockChoice }

const most_problems = 4

pub view PasteBox(
  label: Str,
  sample: Str,
  edit text: Text,
  edit scale: TimeScale?,
  edit kind: Kind,
  problems: [Problem],
  children: view(),
) {
  <label>
    {label} <textarea spellcheck="false" placeholder={sample} value={edit @text}></textarea>
  </label>
  <div class="controls">
    <label>"Clock" <ClockChoice scale={edit @scale} blank="As the text says"/></label>
    <label>
      "Kind of eclipse"
      <select value={edit @kind}>
        for choice in Kind.all { <option value={choice.name}>{choice.label}</option> }
      </select>
    </label>
    children()
  </div>
  if not problems.is_empty() {
    <ul class="problems" aria-label="Lines that can't be read">
      for problem in problems[..min(most_problems, problems.size)] key problem.line {
        <li>"Line {problem.line}: {problem.reason}."</li>
      }
      if problems.size > most_problems { <li>"And {problems.size - most_problems} more."</li> }
    </ul>
  }
}

// Says just what the form's button will do, as in "Add 3 timings, skipping 1 line".
pub fn button_text(count: Int, noun: Str, problems: [Problem]) -> Text {
  if count == 0 { return "Add {noun}s" }
  adding = "Add {count.with_noun(noun, "{noun}s")}"
  if problems.is_empty() {
    adding
  } else {
    "{adding}, skipping {problems.size.with_noun("line", "lines")}"
  }
}
