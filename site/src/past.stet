// Proves that a change to a plan's schedule never reaches back in time, in the forecast that the
// page shows or in its yearly rows. Nothing here runs.
import ./aiming { drag_cut, drag_harvest }
import ./axes { Spot }
import ./flags { has_same_flags_at }
import ./ledger { harvests, year_rows }
import ./plan { Forecast, Plan }
import ./sawtooth { Sawtooth }
import ./schedule { Cut, Schedule, has_same_cuts_before }
import ./stand { same_cuts_give_same_past }

// A year has the same trees, trunks and flags in both. Its timber follows from those and the site.
spec fn is_same_year(a: Forecast, b: Forecast, age: Int) -> Bool {
  0 <= age < min(a.years.size, b.years.size)
    and identical(a.site, b.site)
    and identical(a.years[age], b.years[age])
    and has_same_flags_at(a.flags, b.flags, age)
}

spec fn is_same_row(a: Forecast, b: Forecast, age: Int) -> Bool {
  if year_rows(a) returns before and year_rows(b) returns after {
    identical(before.get(age), after.get(age))
  }
}

// Both plans' forecasts have the same years, flags and yearly rows before `end`.
spec fn shows_same_past(a: Plan, b: Plan, end: Int) -> Bool {
  if a.forecast() returns before and b.forecast() returns after {
    every age in 0..end {
      is_same_year(before, after, age) and is_same_row(before, after, age)
    }
  }
}

proof fn same_year_gives_same_row(a: Forecast, b: Forecast, age: Int) {
  require is_same_year(a, b, age)
  require a.years[age].age == age and age < min(a.final_year().age, b.final_year().age)

  claim is_same_row(a, b, age)
}

// Whatever a new schedule does from `end` on, the years before that stay as they were.
pub proof fn later_cuts_keep_earlier_years(plan: Plan, schedule: Schedule, end: Int) {
  require plan.first_age_ahead() <= schedule.harvest_age
  require end <= min(plan.schedule.harvest_age, schedule.harvest_age)
  require has_same_cuts_before(plan.schedule, schedule, end)

  claim shows_same_past(plan, plan.with_schedule(schedule), end)

  if plan.forecast() returns before and plan.with_schedule(schedule).forecast() returns after {
    same_cuts_give_same_past(before.site, plan.schedule, schedule, end)
    prove identical(before.site, after.site)
    prove every age in 0..end { is_same_year(before, after, age) }
    prove every age in 0..end { is_same_row(before, after, age) } by {
      same_year_gives_same_row(before, after, age)
    }
  }
}

// The same goes for the list of harvests, where each earlier thinning keeps its whole row.
pub proof fn later_cuts_keep_earlier_harvests(plan: Plan, schedule: Schedule, index: Size) {
  require plan.first_age_ahead() <= schedule.harvest_age
  require index < min(plan.schedule.cuts.size, schedule.cuts.size)
  require plan.schedule.cuts[..=index] == schedule.cuts[..=index]

  claim if plan.forecast() returns before
      and plan.with_schedule(schedule).forecast() returns after
      and harvests(plan.schedule, before) returns old_rows
      and harvests(schedule, after) returns new_rows {
    identical(old_rows[index], new_rows[index])
  }

  later_cuts_keep_earlier_years(plan, schedule, schedule.cuts[index].age + 1)
}

// Nothing changes before the earlier of where the cut was and where it ends up.
pub proof fn moving_a_cut_keeps_earlier_years(plan: Plan, index: Size, wanted: Cut) {
  require index < plan.schedule.cuts.size

  spec moved = plan.schedule.with_cut_moved(index, wanted)
  spec end = min(plan.schedule.cuts[index].age, moved.cuts[index].age)
  claim shows_same_past(plan, plan.with_schedule(moved), end)

  later_cuts_keep_earlier_years(plan, moved, end)
}

// The same goes for a drag, wherever the pointer is.
pub proof fn dragging_a_cut_keeps_earlier_years(plan: Plan, saw: Sawtooth, index: Size, to: Spot) {
  require index < plan.schedule.cuts.size

  spec from = plan.schedule.cuts[index].age
  claim if drag_cut(saw, plan, index, to) returns moved {
    shows_same_past(plan, plan.with_schedule(moved), min(from, moved.cuts[index].age))
  }

  if drag_cut(saw, plan, index, to) returns moved {
    later_cuts_keep_earlier_years(plan, moved, min(from, moved.cuts[index].age))
  }
}

pub proof fn adding_a_cut_keeps_earlier_years(plan: Plan, cut: Cut) {
  require plan.schedule.is_free(cut.age)

  claim shows_same_past(plan, plan.with_schedule(plan.schedule.with_cut(cut)), cut.age)

  later_cuts_keep_earlier_years(plan, plan.schedule.with_cut(cut), cut.age)
}

pub proof fn adding_a_usual_cut_keeps_earlier_years(plan: Plan, age: Int) {
  require plan.schedule.is_free(age)

  claim if plan.with_usual_cut(age) returns added { shows_same_past(plan, added, age) }

  if plan.with_usual_cut(age) returns added {
    later_cuts_keep_earlier_years(plan, added.schedule, age)
  }
}

pub proof fn removing_a_cut_keeps_earlier_years(plan: Plan, index: Size) {
  require index < plan.schedule.cuts.size

  spec rest = plan.schedule.without_cut(index)
  spec end = plan.schedule.cuts[index].age
  claim shows_same_past(plan, plan.with_schedule(rest), end)

  later_cuts_keep_earlier_years(plan, rest, end)
}

pub proof fn moving_the_harvest_keeps_earlier_years(plan: Plan, wanted: Int) {
  spec moved = plan.with_harvest_at(wanted).schedule
  spec end = min(plan.schedule.harvest_age, moved.harvest_age)
  claim shows_same_past(plan, plan.with_schedule(moved), end)

  later_cuts_keep_earlier_years(plan, moved, end)
}

pub proof fn dragging_the_harvest_keeps_earlier_years(plan: Plan, saw: Sawtooth, to: Spot) {
  spec moved = drag_harvest(saw, plan, to)
  spec end = min(plan.schedule.harvest_age, moved.harvest_age)
  claim shows_same_past(plan, plan.with_schedule(moved), end)

  later_cuts_keep_earlier_years(plan, moved, end)
}
