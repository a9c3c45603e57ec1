// Boxes whose answer is none unless what's typed makes sense. So a slip blocks a field, where a
// box that kept its last good value would be judged on a figure that's no longer on the screen.
import ../rules/format { Format }
import ../rules/morning { Picks, Span }
import ../rules/speed { top_speed }
import ../rules/words { hour_name, read_number }

// `answer` is in the page's own spelling, and `on.type` hears the text as it was typed.
pub view Entry(format: Format, answer: Text?, on.type: Text, ...input) {
  var typed: Text? = none

  // What was typed stays only while it's still the answer, which a paste or an undo may replace.
  live shown = if @typed is some(text) and format.respell(text) == answer {
    text
  } else {
    answer else ""
  }

  live is_slip = answer is none and not @shown.is_blank()
  live is_number = format is :number(_, _)

  fn hear(text: Str) {
    @typed = text
    on.type(text)
  }

  // Once it's left, a speed or a direction is respelled as it was understood.
  <input
    class="entry"
    class.blank={@shown.is_blank()}
    inputmode={keyboard_for(format)}
    autocomplete="off"
    autocapitalize={if format == :direction { "characters" } else { none }}
    spellcheck={if @is_number { none } else { "false" }}
    aria-invalid={@is_slip}
    value={@shown}
    on.input={hear(value)}
    on.blur={if answer is not none and not @is_number { @typed = none }}
    ...
  />
  if @is_slip { <Advice format={format}/> }
}

// A phone's number pad has no minus sign, and no hyphen.
fn keyboard_for(format: Format) -> Literal? {
  match format {
    :number(low, _) if low >= 0 => "numeric"
    :number(_, _) | :speed => "text"
    :direction => none
  }
}

view Advice(format: Format) {
  <small class="advice">
    match format {
      :number(low, high) => "Use a whole number, {low} to {high.with_commas()}"
      :speed => {
        "Use a whole number, 0 to {top_speed}, or a range like "
        <span class="unbroken">"8-12"</span>
      }
      :direction => "Use S, S-WSW, or VAR if wider than 135°"
    }
  </small>
}

pub view NumberEntry(number: Int?, low: Int, high: Int, on.answer: Int?, ...Entry) {
  <Entry
    format={:number(low, high)}
    answer={number.map(it => "{it}")}
    on.type={on.answer(read_number(value, low, high))}
    ...
  />
}

const earliest_hour = 5
const latest_hour = 22

// Typing "8 A" in a list picks 8 PM on the way. So an end that's pushed along by the other has to
// spring back to the hour that was picked for it.
pub view SpanEntry(span: Span, label: Str, on.answer: Span) {
  var picked: Picks? = none

  // What was picked stays only while it's still the answer, which another tab may replace.
  live picks = if @picked is some(last) and last.span() == span {
    last
  } else {
    Picks { from: span.from, until: span.until }
  }

  fn hear(latest: Picks) {
    @picked = latest
    on.answer(latest.span())
  }

  <span class="span-entry">
    <select
      aria-label="{label} from"
      value={span.from}
      on.change={hear(Picks { ..@picks, from: value, is_until_latest: false })}
    >
      for hour in earliest_hour..latest_hour { <option value={hour}>{hour_name(hour)}</option> }
    </select>
    "to"
    <select
      aria-label="{label} until"
      value={span.until}
      on.change={hear(Picks { ..@picks, until: value, is_until_latest: true })}
    >
      for hour in earliest_hour + 1..=latest_hour {
        <option value={hour}>{hour_name(hour)}</option>
      }
    </select>
  </span>
}
