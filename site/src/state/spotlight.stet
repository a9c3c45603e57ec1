// The field and the hour that the sketch is showing.
import ./association

var chosen_field: Int? = none
var chosen_hour = 11

// What was chosen may have been removed, or its hour may have passed.
pub live verdict = association.verdicts.first_where(it => it.field.id == @chosen_field)
  else association.verdicts.first()

pub live hour = association.day.hours().min_by(it => (it - @chosen_hour).abs())

pub fn show_field(id: Int) { @chosen_field = id }

pub fn show_hour(wanted: Int) {
  play.stop()
  @chosen_hour = wanted
}

// Steps through the day once, from its first hour.
action play() {
  restart if running

  for each_hour in association.day.hours() {
    @chosen_hour = each_hour
    await sleep(1.4s)
  }
}

pub live is_playing = play.running

pub fn toggle_play() {
  if play.running { play.stop() } else { play() }
}
