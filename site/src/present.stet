// Proves what an age and a measurement do to the forecast that the page shows, and what they leave
// alone. Nothing here runs.
import ./flags { covers, has_same_flags_at }
import ./plan { Plan }
import ./plot { planted, scaled_up }
import ./stand { a_measurement_keeps_the_past, has_same_years_before }
import ./today { Today, living_count }

// This holds whatever the curve, the assumptions and the thinnings are.
pub proof fn today_starts_from_the_measurement(plan: Plan) {
  claim if plan.today is some(today)
      and today.measurement is some(found)
      and plan.forecast() returns forecast {
    spec year = forecast.years[today.age]
    spec counted = scaled_up(plan.plot, found.living)
    spec left = planted(plan.plot) - forecast.years[today.age - 1].total_felled
    year.before_cut.count == min(counted, left)
      and identical(year.before_cut.diameter, F64(found.thickness.units) / 10.0)
      and year.total_dead == left - year.before_cut.count
      and year.died == 0
      and covers(forecast.flags.crowded, today.age)
        == (year.before_cut.count > forecast.site.room_at(year.before_cut.diameter))
  }
}

// A member's count is never set aside without a warning that has both numbers.
pub proof fn an_unused_count_is_warned_of(plan: Plan) {
  claim if plan.today is some(today)
      and today.measurement is some(found)
      and plan.forecast() returns forecast {
    spec counted = scaled_up(plan.plot, found.living)
    spec used = forecast.years[today.age].before_cut.count
    if forecast.overcount() is some(over) {
      over.counted == counted and over.left == used and used < counted
    } else {
      used == counted
    }
  }

  claim if plan.today?.measurement is none and plan.forecast() returns forecast {
    forecast.overcount() is none
  }
}

pub proof fn only_the_measured_year_is_marked(plan: Plan) {
  claim if plan.forecast() returns forecast {
    every age, year in forecast.years {
      year.is_measured
        == (plan.today is some(today) and today.age == age and today.measurement is not none)
    }
  }
}

// A measurement changes no earlier year, and an age alone changes none at all.
pub proof fn entering_today_keeps_earlier_years(plan: Plan, today: Today) {
  require plan.today is none and living_count(today) <= plan.plot.count

  spec last = plan.schedule.harvest_age
  spec end = if today.measurement is none { last + 1 } else { min(today.age, last + 1) }
  claim if plan.forecast() returns before
      and plan.with_today(today) returns entered
      and entered.forecast() returns after {
    has_same_years_before(before.years, after.years, end)
      and every age in 0..end { has_same_flags_at(before.flags, after.flags, age) }
  }

  if plan.forecast() returns before
      and plan.with_today(today) returns entered
      and entered.forecast() returns after {
    a_measurement_keeps_the_past(before.site, after.site, plan.schedule, entered.schedule, end)
  }
}
