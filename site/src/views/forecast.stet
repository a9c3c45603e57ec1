// The first round of questions: the weather, hour by hour.
import browser
import fields
import icons { Icon }
import extra/data_table
import extra/data_table/clipboard_text
import ../rules/morning { Measure, Reading }
import ../rules/pasting { column_of, direction_column, paste_cells, wind_column }
import ../rules/plan { Term }
import ../rules/words { hour_name }
import ../state/association
import ../state/spotlight
import ./entries { DirectionEntry, NumberEntry, SpanEntry, SpeedEntry }

// A row is only its hour. Its cells read the morning's answers themselves.
data Row { hour: Int }
Row is fields.Fields

fn column(name: Str, label: Str) -> data_table.Column {
  data_table.column(name, label, sortable: false, has_data: name == "hour")
}

live rows = association.day.hours().map(hour => Row { hour })

live columns = [
  column("hour", "Hour"), column("temperature", "Temp °F"), column("humidity", "RH %"),
  column("wind", "Wind mph"), column("gusts", "Gusts mph"), column("direction", "Wind from"),
  column("repeat", "Ditto"),
]

table measure_of(term: Term) -> Measure? {
  :min_temperature or :max_temperature => :temperature
  :min_humidity or :max_humidity       => :humidity
  :max_gusts                           => :gusts
  else                                 => none
}

fn change_reading(hour: Int, change: pure fn(edit Reading)) {
  association.answer(morning => change(edit morning.forecast.get_or_insert(hour, Reading {})))
}

fn repeat_hour_before(hour: Int) {
  association.answer(morning => morning.forecast[hour] = morning.reading(hour - 1))
}

// A single value is left for the field to paste as usual.
fn paste(event: TextEvent, hour: Int, column: Int) {
  cells = clipboard_text.read(event.text)
  if cells.sum(row => row.size) < 2 { return }
  event.prevent_default()
  association.answer(morning => paste_cells(edit morning, hour, column, cells))
}

pub view Forecast() {
  live table = data_table.table(@rows, row => "{row.hour}", @columns)

  <hgroup>
    <h2>"What's the forecast?"</h2>
    <p>
      "Give the wind's whole range, such as S-SW, or VAR if it's variable. Its speed can be a range too, such as 8-12. You can paste a block from a spreadsheet."
    </p>
  </hgroup>
  <div class="row">
    "Hours to consider"
    <SpanEntry
      span={association.morning.hours}
      label="Forecast"
      on.answer={association.answer(morning => morning.hours = value)}
    />
  </div>
  <data_table.Table
    table={@table}
    label="Hourly forecast"
    cards={false}
    class="forecast"
    empty="Those hours are over. Choose later ones, or come back tomorrow."
  >
    view cell(row, field) { <Cell hour={row.hour} field={field}/> }
  </data_table.Table>
  if spotlight.verdict is some(shown) {
    <p class="key">"What's "<u>"underlined"</u>" rules out that hour for {shown.field.title()}."</p>
  }
  for hour in association.day.hours() if association.morning.reading(hour).has_gusts_below_wind() {
    <p class="slip">
      "At {hour_name(hour)} the gusts are lower than the wind. If there are none, repeat the wind speed."
      if association.morning.reading(hour).wind is some(speed) and speed.is_range() {
        " For {speed.label()}, that's {speed.high}."
      }
    </p>
  }
}

view Cell(hour: Int, field: Str) {
  live reading = association.morning.reading(hour)
  live problems = spotlight.verdict?.checks.first_where(it => it.hour == hour)?.problems else []

  if Measure.from_name(field) is some(measure) {
    <NumberEntry
      number={@reading.get(measure)}
      low={measure.low}
      high={measure.high}
      data-outside={@problems.any(it => it is :outside(term, _) and measure_of(term) == measure)}
      id="cell-{field}-{hour}"
      aria-label="{measure.label} at {hour_name(hour)}"
      on.answer={change_reading(hour, it => it.set(measure, value))}
      on.focus={spotlight.show_hour(hour)}
      on.paste={paste(event, hour, column_of(measure))}
      on.keydown={move_by_key(event, field, hour)}
    />
  } else if field == "wind" {
    <SpeedEntry
      speed={@reading.wind}
      data-outside={@problems.any(it => it is :outside(:min_wind, _) | :outside(:max_wind, _))}
      id="cell-{field}-{hour}"
      aria-label="Wind at {hour_name(hour)}"
      on.answer={change_reading(hour, it => it.wind = value)}
      on.focus={spotlight.show_hour(hour)}
      on.paste={paste(event, hour, wind_column)}
      on.keydown={move_by_key(event, field, hour)}
    />
  } else if field == "direction" {
    <DirectionEntry
      range={@reading.direction}
      data-outside={@problems.any(it => it is :wind_from(_) | :smoke_on(_))}
      id="cell-{field}-{hour}"
      aria-label="Direction at {hour_name(hour)}"
      on.answer={change_reading(hour, it => it.direction = value)}
      on.focus={spotlight.show_hour(hour)}
      on.paste={paste(event, hour, direction_column)}
      on.keydown={move_by_key(event, field, hour)}
    />
  } else if field == "hour" {
    <span class="hour" class.shown={spotlight.hour == hour}>{hour_name(hour)}</span>
  } else if hour > association.day.first_hour() {
    <button
      class="ghost icon small"
      aria-label="Copy {hour_name(hour - 1)} to {hour_name(hour)}"
      title="Same as the hour before"
      disabled={association.morning.reading(hour - 1) == Reading {}}
      on.click={repeat_hour_before(hour)}
    >
      <Icon name={icons.corner_right_down}/>
    </button>
  }
}

// A forecast is usually copied one measure at a time, so Enter goes down a column. As with Tab, the
// text that it reaches is selected, or SW typed over S would read SSW.
fn move_by_key(event: KeyEvent, field: Str, hour: Int) {
  next = match event.key {
    "Enter" | "ArrowDown" => hour + 1
    "ArrowUp" => hour - 1
    else => return
  }

  event.prevent_default()
  cell = document.get_element_by_id("cell-{field}-{next}")?.as<HTMLInputElement>() else return
  cell.focus()
  cell.select()
}
