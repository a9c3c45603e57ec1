// The first round of questions: the weather, hour by hour.
import browser
import fields
import icons { Icon }
import extra/data_table
import extra/data_table/clipboard_text
import ../rules/columns { Column }
import ../rules/morning { Reading }
import ../rules/pasting { paste_cells }
import ../rules/words { hour_name }
import ../state/association
import ../state/spotlight
import ./entries { Entry, SpanEntry }

// A row is only its hour. Its cells read the morning's answers themselves.
data Row { hour: Int }
Row is fields.Fields

fn heading(name: Str, label: Str) -> data_table.Column {
  data_table.column(name, label, sortable: false, has_data: name == "hour")
}

live rows = association.day.hours().map(hour => Row { hour })

live headings = [heading("hour", "Hour")]
  + Column.all.map(it => heading(it.name, it.heading))
  + [heading("ditto", "Ditto")]

fn fill(hour: Int, column: Column, text: Str) {
  association.answer(
    morning => column.fill(edit morning.forecast.get_or_insert(hour, Reading {}), text)
  )
}

fn repeat_hour_before(hour: Int) {
  association.answer(morning => morning.forecast[hour] = morning.reading(hour - 1))
}

// A single value is left for the field to paste as usual.
fn paste(event: TextEvent, hour: Int, column: Column) {
  cells = clipboard_text.read(event.text)
  if cells.sum(row => row.size) < 2 { return }
  event.prevent_default()
  association.answer(morning => paste_cells(edit morning, hour, column, cells))
}

pub view Forecast() {
  live table = data_table.table(@rows, row => "{row.hour}", @headings)

  <hgroup>
    <h2>"What's the forecast?"</h2>
    <p>
      "Give the wind's whole range, such as S-SW, or VAR if it's variable. Its speed can be a range too, such as 8-12. You can paste a block from a spreadsheet."
    </p>
  </hgroup>
  <div class="row">
    "Hours to consider"
    <SpanEntry
      span={association.morning.hours}
      label="Forecast"
      on.answer={association.answer(morning => morning.hours = value)}
    />
  </div>
  <data_table.Table
    table={@table}
    label="Hourly forecast"
    cards={false}
    class="forecast"
    empty="Those hours are over. Choose later ones, or come back tomorrow."
  >
    view cell(row, name) {
      match Column.from_name(name) {
        some(column) => <Cell hour={row.hour} column={column}/>
        none if name == "hour" => <HourName hour={row.hour}/>
        none => <Ditto hour={row.hour}/>
      }
    }
  </data_table.Table>
  if spotlight.verdict is some(shown) {
    <p class="key">"What's "<u>"underlined"</u>" rules out that hour for {shown.field.title()}."</p>
  }
  for hour in association.day.hours() if association.morning.reading(hour).has_gusts_below_wind() {
    <p class="slip">
      "At {hour_name(hour)} the gusts are lower than the wind. If there are none, repeat the wind speed."
      if association.morning.reading(hour).wind is some(speed) and speed.is_range() {
        " For {speed.label()}, that's {speed.high}."
      }
    </p>
  }
}

fn cell_id(hour: Int, column: Column) -> HtmlName { "cell-{column.name}-{hour}" }

view Cell(hour: Int, column: Column) {
  live problems = spotlight.verdict?.checks.first_where(it => it.hour == hour)?.problems else []

  <Entry
    format={column.format()}
    answer={column.answer_in(association.morning.reading(hour))}
    data-outside={@problems.any(it => column.causes(it))}
    id={cell_id(hour, column)}
    aria-label="{column.label} at {hour_name(hour)}"
    on.type={fill(hour, column, value)}
    on.focus={spotlight.show_hour(hour)}
    on.paste={paste(event, hour, column)}
    on.keydown={move_by_key(event, hour, column)}
  />
}

view HourName(hour: Int) {
  <span class="hour" class.shown={spotlight.hour == hour}>{hour_name(hour)}</span>
}

view Ditto(hour: Int) {
  if hour > association.day.first_hour() {
    <button
      class="ghost icon small"
      aria-label="Copy {hour_name(hour - 1)} to {hour_name(hour)}"
      title="Same as the hour before"
      disabled={association.morning.reading(hour - 1) == Reading {}}
      on.click={repeat_hour_before(hour)}
    >
      <Icon name={icons.corner_right_down}/>
    </button>
  }
}

// A forecast is usually copied one measure at a time, so Enter goes down a column. As with Tab, the
// text that it reaches is selected, or SW typed over S would read SSW.
fn move_by_key(event: KeyEvent, hour: Int, column: Column) {
  next = match event.key {
    "Enter" | "ArrowDown" => hour + 1
    "ArrowUp" => hour - 1
    else => return
  }

  event.prevent_default()
  cell = document.get_element_by_id(cell_id(next, column))?.as<HTMLInputElement>() else return
  cell.focus()
  cell.select()
}
