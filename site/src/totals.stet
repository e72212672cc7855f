// Proves that the trees in the page's tables add up to the number planted. Nothing here runs.
import ./ledger { harvests, year_rows }
import ./plan { Plan }
import ./plot { planted }
import ./schedule { Cut }
import ./stand { Year }

// Each planted tree is counted just once in every yearly row, and in the list of harvests it's
// either in one of the cuts or among the dead.
pub proof fn the_tables_add_up(plan: Plan) {
  claim if plan.forecast() returns forecast and year_rows(forecast) returns rows {
    every row in rows { row.standing + row.felled + row.dead == planted(plan.plot) }
  }

  claim if plan.forecast() returns forecast and harvests(plan.schedule, forecast) returns rows {
    rows.sum(row => row.trees) + forecast.years[plan.schedule.harvest_age].total_dead
      == planted(plan.plot)
  }

  if plan.forecast() returns forecast and harvests(plan.schedule, forecast) returns rows {
    spec cuts = plan.schedule.cuts
    felled_so_far(cuts, forecast.years, cuts.size, plan.schedule.harvest_age)
    prove rows[..cuts.size].map(row => row.trees)
      == cuts.map(cut => forecast.years[cut.age].cut.count)
    prove rows[..cuts.size].sum(row => row.trees) == forecast.final_year().total_felled
  }
}

// The total felled at an age is that of the `done` cuts that have been made by then.
proof fn felled_so_far(cuts: [Cut], years: [Year], done: Int, age: Int) {
  require 0 <= age < years.size and 0 <= done <= cuts.size and years[0].total_felled == 0
  require every i, cut in cuts { 0 < cut.age < years.size and (cut.age <= age) == (i < done) }
  require every later in 0..cuts.size {
    every earlier in 0..later { cuts[earlier].age < cuts[later].age }
  }

  require every i in 1..years.size {
    years[i].total_felled == years[i - 1].total_felled + years[i].cut.count
  }

  require every i, year in years {
    year.cut.count == 0 or any cut in cuts { cut.age == i }
  }

  claim years[age].total_felled == cuts[..done].sum(cut => years[cut.age].cut.count)

  if age > 0 {
    felled_so_far(
      cuts,
      years,
      if done > 0 and cuts[done - 1].age == age { done - 1 } else { done },
      age - 1,
    )
  }
}
