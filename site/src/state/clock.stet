// The date and the time of day where the page is open.
import locale
import time { Date }
import ../rules/day { Minute }

var now = Clock.now()

pub live today: Date = locale.local_date(@now) else panic("the device's own zone is known")
pub live minute: Minute = minute_of_day(@now)

fn minute_of_day(moment: Moment) -> Minute {
  offset = locale.utc_offset(moment) else panic("the device's own zone is known")
  ((moment + offset).ms() / 60_000).floor_mod(24 * 60)
}

task tick {
  loop {
    await sleep(10s)
    @now = Clock.now()
  }
}

// Timers stop while a phone is asleep, and it mustn't wake up showing yesterday's windows.
task catch_up {
  loop {
    await Window.wait_for(["focus", "visibilitychange", "pageshow"])
    @now = Clock.now()
  }
}
