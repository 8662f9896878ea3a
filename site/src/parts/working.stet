// A result on the page, and the sheet of working that it opens into.
import icons { Icon }
import widgets/dialog
import ../desk
import ../sky/dates
import ../working/numerals
import ../working/quantity { Method, Quantity, Source }
import ../working/typeset { Piece }

// The result that was opened, and then each input that was followed from it.
var trail = List<Quantity>()

// Another tab can change the star, and then this working would be for an answer that has gone.
task close_when_stale {
  restart on desk.subject

  @trail = []
}

const first_terms = 8
const longest_trail = 7

// A result, with its uncertainty if it has one. Each opens into its working.
pub view Value(of: Quantity, error: Quantity? = none, shows_unit: Bool = true) {
  <span class="value">
    <Numeral of={of} uncertainty={uncertainty_in_units(of, error)} on.click={@trail = [of]}/>
    if shows_unit and error?.unit != of.unit { <UnitOf of={of}/> }
    if error is some(margin) {
      <span class="may-break">" "</span>
      <span class="margin">
        "± "
        <Numeral of={margin} on.click={@trail = [margin]}/>
        if shows_unit { <UnitOf of={margin}/> }
      </span>
    }
  </span>
}

// A result that's shown in other words, such as a date on the calendar.
pub view Opens(to: Quantity, children: view()) {
  <button type="button" class="numeral" on.click={@trail = [to]}>children()</button>
}

fn uncertainty_in_units(of: Quantity, error: Quantity?) -> F64 {
  margin = error else return 0.0
  is_in_days = of.unit is :date(_) and margin.unit == :plain("d")
  if margin.unit == of.unit or is_in_days { margin.number } else { 0.0 }
}

view Numeral(of: Quantity, uncertainty: F64 = 0.0, on.click) {
  (sure, guard) = numerals.split_guard_digits(of.numeral, uncertainty)

  <button type="button" class="numeral" on.click={on.click()}>
    {sure}
    if not guard.is_empty() { <span class="guard">{guard}</span> }
  </button>
}

view UnitOf(of: Quantity) {
  match of.unit {
    :date(scale) => <span class="clock clock-{scale.name}">" {scale.label}"</span>
    :plain("") => {}
    :plain("°") => "°"
    :plain(name) => <span class="unit">" {name}"</span>
  }
}

fn follow(steps: [Quantity]) {
  @trail.extend(steps)
  Window.focus("working-title")
}

fn go_back_to(position: Int) {
  @trail.truncate(position + 1)
  Window.focus("working-title")
}

pub view WorkingSheet() {
  if @trail.last() is some(step) {
    <dialog.Sheet side={:right} class="working" aria-label="Working" on.close={@trail = []}>
      <header>
        <p class="eyebrow">"The working"</p>
        <button class="ghost icon" aria-label="Close the working" on.click={@trail = []}>
          <Icon name={icons.x}/>
        </button>
      </header>
      <Trail/>
      <h2 id="working-title" tabindex="-1" autofocus>{step.title()}</h2>
      match step.origin {
        :worked(method, rows) => <Worked key={@trail.size} step={step} method={method} rows={rows}/>
        :given(_, detail) => {
          <p class="answer"><Answer of={step}/></p>
          <p class="source"><strong>{source_name(step.source)}</strong>" {detail}"</p>
        }
      }
    </dialog.Sheet>
  }
}

table source_name(source: Source) -> Str {
  :chosen             => "Chosen by the workbench."
  :entered            => "One of your settings."
  :timing or :reading => "This is where the trail ends."
}

view Trail() {
  <ol class="trail" aria-label="The way back">
    for position, step in @trail if position < @trail.size - 1 key position {
      if position == 0 or position >= @trail.size - longest_trail {
        <li>
          <button class="link" on.click={go_back_to(position)}>{step.title()}</button>
          <small>{step.printed()}</small>
        </li>
      } else if position == 1 {
        <li>"…"</li>
      }
    }
  </ol>
}

view Answer(of: Quantity) {
  <strong>{numerals.for_print(of.numeral)}</strong>
  <UnitOf of={of}/>
}

view Worked(step: Quantity, method: Method, rows: [List<Quantity>]) {
  var shows_all = false

  pieces = typeset.pieces(method.formula)

  if not method.note.is_empty() { <p>{method.note}</p> }
  <div class="derivation">
    <span><var>{method.symbol}</var>" ="</span>
    <div class="formula">
      if method.is_sum { <span class="sigma">"Σ "</span> }
      <Symbols pieces={pieces} names={method.names}/>
    </div>
    for i, row in rows if i < first_terms or @shows_all key i {
      <span>
        if i == 0 { "=" } else { "+" }
      </span>
      <div class="filled"><Symbols pieces={pieces} names={method.names} row={row}/></div>
    }
    if rows.size > first_terms and not @shows_all {
      <span>"+"</span>
      <div>
        <button class="small" on.click={@shows_all = true}>"Show all {rows.size} terms"</button>
      </div>
    }
    <span>"="</span>
    <div class="answer"><Answer of={step}/></div>
  </div>
  if step.unit == :date(:jd) {
    <p>
      "On the calendar, that's {dates.day_text(step.number)} {dates.time_text(step.number)} UTC."
    </p>
  }
  if rows.first() is some(row) { <Legend method={method} row={row}/> }
  if step.source is :reading | :timing {
    <button on.click={follow(quantity.path_to_source(step))}>
      <Icon name={icons.footprints}/>"Trace back to a {step.source.name}"
    </button>
  }
}

// A formula with its inputs' names, or with their numbers if it's given a row of them.
view Symbols(pieces: [Piece], names: [Text], row: [Quantity] = []) {
  for i, piece in pieces key i {
    match piece {
      :sign(sign) => "{sign}"
      :slot(position) => if row.get(position) is some(input) {
        <button type="button" class="numeral" on.click={follow([input])}>
          {typeset.in_slot(input.numeral)}
        </button>
      } else {
        <var>{names[position]}</var>
      }
      // The hidden brackets are for screen readers, and for copying to a calculator.
      :fraction(top, bottom) => <span class="fraction">
        <span class="sr-only">"("</span>
        <span><Symbols pieces={top} names={names} row={row}/></span>
        <span class="sr-only">") ÷ ("</span>
        <span class="overlined"><Symbols pieces={bottom} names={names} row={row}/></span>
        <span class="sr-only">")"</span>
      </span>
      :root(inner) => <span class="root">
        <span class="sr-only">"√("</span>
        <span class="overlined"><Symbols pieces={inner} names={names} row={row}/></span>
        <span class="sr-only">")"</span>
      </span>
    }
  }
}

view Legend(method: Method, row: [Quantity]) {
  <dl class="legend">
    for i, input in row key i {
      <dt><var>{method.names[i]}</var></dt>
      <dd>
        if method.is_sum {
          {input.title()}
        } else {
          <button class="link" on.click={follow([input])}>{input.title()}</button>
          <small>{input.printed()}</small>
        }
      </dd>
    }
  </dl>
}
