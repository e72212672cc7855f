// The year that's being looked at.
import ./planner

var chosen_age: Int = planner.age_today else 45
pub var is_playing = false

pub live age = @chosen_age.clamp(0, planner.current.schedule.harvest_age)
pub live year = planner.forecast.years[@age]
pub live is_at_end = @age == planner.current.schedule.harvest_age

pub fn show(wanted: Int) {
  @is_playing = false
  @chosen_age = wanted
}

pub fn play_or_pause() {
  if @is_at_end and not @is_playing { @chosen_age = 0 }
  @is_playing = not @is_playing
}

task show_today {
  restart on planner.age_today, planner.plans_opened

  show(planner.age_today else return)
}

task play {
  run while @is_playing

  while not @is_at_end {
    await sleep(150ms)
    @chosen_age = @age + 1
  }

  @is_playing = false
}
