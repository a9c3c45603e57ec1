// Fields whose answer is none unless what's typed makes sense. So a slip blocks a field, where a
// field that kept its last good value would be judged on a figure that's no longer on the screen.
import ../rules/compass { WindRange, read_wind_range }
import ../rules/morning { Picks, Span }
import ../rules/speed { Speed, read_speed, top_speed }
import ../rules/words { hour_name, read_number }

pub view NumberEntry(number: Int?, low: Int, high: Int, on.answer: Int?, ...input) {
  var typed: Text? = none

  // What was typed stays only while it's still the answer, which a paste or an undo may replace.
  live shown = if @typed is some(text) and read_number(text, low, high) == number {
    text
  } else {
    number.map(it => "{it}") else ""
  }

  live is_slip = number is none and not @shown.is_blank()

  fn hear(text: Str) {
    @typed = text
    on.answer(read_number(text, low, high))
  }

  // A phone's number pad has no minus sign.
  <input
    class="entry"
    class.blank={@shown.is_blank()}
    inputmode={if low < 0 { "text" } else { "numeric" }}
    autocomplete="off"
    aria-invalid={@is_slip}
    value={@shown}
    on.input={hear(value)}
    ...
  />
  if @is_slip {
    <small class="advice">"Use a whole number, {low} to {high.with_commas()}"</small>
  }
}

pub view SpeedEntry(speed: Speed?, on.answer: Speed?, ...input) {
  var typed: Text? = none

  live shown = if @typed is some(text) and read_speed(text) == speed {
    text
  } else {
    speed?.label() else ""
  }

  live is_slip = speed is none and not @shown.is_blank()

  fn hear(text: Str) {
    @typed = text
    on.answer(read_speed(text))
  }

  // A phone's number pad has no hyphen. Once it's left, a speed is respelled as it was understood.
  <input
    class="entry"
    class.blank={@shown.is_blank()}
    inputmode="text"
    autocomplete="off"
    spellcheck="false"
    aria-invalid={@is_slip}
    value={@shown}
    on.input={hear(value)}
    on.blur={if speed is not none { @typed = none }}
    ...
  />
  if @is_slip {
    <small class="advice">
      "Use a whole number, 0 to {top_speed}, or a range like " <span class="unbroken">"8-12"</span>
    </small>
  }
}

pub view DirectionEntry(range: WindRange?, on.answer: WindRange?, ...input) {
  var typed: Text? = none

  live shown = if @typed is some(text) and read_wind_range(text) == range {
    text
  } else {
    range?.label() else ""
  }

  live is_slip = range is none and not @shown.is_blank()

  fn hear(text: Str) {
    @typed = text
    on.answer(read_wind_range(text))
  }

  // Once it's left, a range is respelled as it was understood.
  <input
    class="entry"
    class.blank={@shown.is_blank()}
    autocomplete="off"
    autocapitalize="characters"
    spellcheck="false"
    aria-invalid={@is_slip}
    value={@shown}
    on.input={hear(value)}
    on.blur={if range is not none { @typed = none }}
    ...
  />
  if @is_slip {
    <small class="advice">"Use S, S-WSW, or VAR if wider than 135°"</small>
  }
}

const earliest_hour = 5
const latest_hour = 22

// Typing "8 A" in a list picks 8 PM on the way. So an end that's pushed along by the other has to
// spring back to the hour that was picked for it.
pub view SpanEntry(span: Span, label: Str, on.answer: Span) {
  var picked: Picks? = none

  // What was picked stays only while it's still the answer, which another tab may replace.
  live picks = if @picked is some(last) and last.span() == span {
    last
  } else {
    Picks { from: span.from, until: span.until }
  }

  fn hear(latest: Picks) {
    @picked = latest
    on.answer(latest.span())
  }

  <span class="span-entry">
    <select
      aria-label="{label} from"
      value={span.from}
      on.change={hear(Picks { ..@picks, from: value, is_until_latest: false })}
    >
      for hour in earliest_hour..latest_hour { <option value={hour}>{hour_name(hour)}</option> }
    </select>
    "to"
    <select
      aria-label="{label} until"
      value={span.until}
      on.change={hear(Picks { ..@picks, until: value, is_until_latest: true })}
    >
      for hour in earliest_hour + 1..=latest_hour {
        <option value={hour}>{hour_name(hour)}</option>
      }
    </select>
  </span>
}
