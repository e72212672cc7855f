// A plan is all that someone has entered, and its forecast is all that follows from that.
import json { Json }
import ./flags { Flags, Limits, a_heavy_cut_was_set_too_high, covers }
import ./growth { Assumptions, Measured, Site, Trees }
import ./heights { HeightCurve, oldest_age }
import ./plot { Plot, Survey, planted, scaled_up }
import ./schedule { Cut, Schedule, has_same_cuts_before }
import ./stand { Year, grow }
import ./today { Today, living_count }

const usual_percent = 25

pub data Plan {
  plot: Plot,
  curve: HeightCurve,
  schedule: Schedule,
  assumptions: Assumptions = Assumptions {},
  limits: Limits = Limits {},
  today: Today? = none,
}
  // The final harvest never comes before today, and no more trees live than were planted.
  where (today?.age else 0) <= schedule.harvest_age and living_count(today) <= plot.count

pub Plan is Json

// The third thinning is late on purpose, so that a first visit has something to put right.
pub fn Plan.example() -> Plan {
  var schedule = Schedule(60)
  for age in [16, 22, 48] { schedule = schedule.with_cut(Cut { age, percent: 30 }) }

  Plan {
    plot: Survey { count: 30, square_meters: 100, hectares: 1 },
    curve: HeightCurve(:average),
    schedule,
  }
}

pub fn Plan.age_today(self) -> Int? { @today?.age }

// The years from this age on are still to come. With no age today, that's all of them.
pub fn Plan.first_age_ahead(self) -> Int { @age_today() else 0 }

// An age that's past the final harvest takes the harvest along.
pub fn Plan.with_today(self, today: Today?) -> Plan {
  require living_count(today) <= @plot.count

  claim identical(result, Plan { ..self, today, schedule: result.schedule })
  claim result.schedule.cuts == @schedule.cuts
  claim result.schedule.harvest_age == max(@schedule.harvest_age, result.first_age_ahead())

  harvest_age = max(@schedule.harvest_age, today?.age else 0)
  Plan { ..self, today, schedule: @schedule.with_harvest_at(harvest_age) }
}

pub fn Plan.with_schedule(self, schedule: Schedule) -> Plan {
  require @first_age_ahead() <= schedule.harvest_age

  Plan { ..self, schedule }
}

// A thinning in today's year is still to come.
pub fn Plan.is_done(self, age: Int) -> Bool { age < @first_age_ahead() }

// Returns the first and last ages that a drag or a key can take a cut to.
pub fn Plan.room_to_slide(self, index: Size) -> (Int, Int) {
  require index < @schedule.cuts.size

  // Those are all the ages between its neighbors that are on its own side of today.
  spec room = @schedule.room_for(index)
  claim every age: Int {
    (result.0 <= age <= result.1)
      == (room.0 <= age <= room.1 and @is_done(age) == @is_done(@schedule.cuts[index].age))
  }

  (first, last) = @schedule.room_for(index)
  if @is_done(@schedule.cuts[index].age) { return (first, min(last, @first_age_ahead() - 1)) }
  (max(first, @first_age_ahead()), last)
}

// Moves a cut as near to the wanted age as its neighbors and today allow.
pub fn Plan.slide_cut(self, index: Size, wanted: Cut) -> Schedule {
  require index < @schedule.cuts.size

  spec room = @room_to_slide(index)
  claim result
    == @schedule.with_cut_moved(index, Cut { ..wanted, age: wanted.age.clamp(room.0, room.1) })
  claim (result.cuts[index].age < @first_age_ahead())
    == (@schedule.cuts[index].age < @first_age_ahead())

  (first, last) = @room_to_slide(index)
  @schedule.with_cut_moved(index, Cut { ..wanted, age: wanted.age.clamp(first, last) })
}

pub fn Plan.earliest_harvest(self) -> Int { max(@schedule.earliest_harvest(), @first_age_ahead()) }

// Moves the final harvest as near to the wanted age as the last cut and today allow.
pub fn Plan.with_harvest_at(self, wanted: Int) -> Plan {
  claim never panics
  claim result.schedule.cuts == @schedule.cuts
  claim result.schedule.harvest_age == wanted.clamp(@earliest_harvest(), oldest_age)

  @with_schedule(@schedule.with_harvest_at(max(wanted, @first_age_ahead())))
}

// Adds a thinning of an ordinary weight, or a lighter one if that would be flagged.
pub fn Plan.with_usual_cut(self, age: Int) -> Plan {
  cut = Cut { age, percent: min(usual_percent, @limits.share) }
  @with_schedule(@schedule.with_cut(cut))
}

pub fn Plan.site(self) -> Site {
  // The stand grows by what was entered, whatever the schedule and the limits are.
  claim result.planted == planted(@plot) and identical(result.hectares, @plot.stand_area())
  claim identical(result.heights, @curve.by_age()) and result.assumptions == @assumptions

  Site {
    planted: planted(@plot),
    hectares: @plot.stand_area(),
    heights: @curve.by_age(),
    assumptions: @assumptions,
    measured: @measured(),
  }
}

fn Plan.measured(self) -> Measured? {
  today = try @today
  found = try today.measurement
  trees = Trees {
    count: scaled_up(@plot, found.living),
    diameter: F64(found.thickness.units) / 10.0,
  }

  Measured { age: today.age, trees }
}

// `flags` covers every year, and `flags_ahead` those from `first_age_ahead` on.
pub data Forecast {
  site: Site,
  years: List<Year>,
  flags: Flags,
  first_age_ahead: Int,
  flags_ahead: Flags,
}

pub fn Plan.forecast(self) -> Forecast {
  claim never panics
  claim identical(result.site, @site()) and identical(result.years, grow(@site(), @schedule))
  claim identical(result.flags, Flags(result.years, @schedule, @limits))
  claim result.years.size == @schedule.harvest_age + 1
  claim every year in result.years {
    year.standing.count + year.total_felled + year.total_dead == planted(@plot)
  }

  // Nobody loses more than their chosen share of a year's living trees to the saw without a flag.
  claim every age in 1..result.years.size {
    spec living = result.entering(age) - result.years[age].died
    result.flags.heavy_ages.has(age)
      == (result.years[age].standing.count * 100 < living * (100 - @limits.share))
  }

  // No flag is raised on a year with no thinning, or on one that was set within the chosen share.
  claim every age in result.flags.heavy_ages { @schedule.percent_at(age) > @limits.share }

  // A thinning under three years after another is always flagged, and no other year is.
  claim every earlier in @schedule.cuts {
    every later in @schedule.cuts {
      if 0 < later.age - earlier.age < 3 { result.flags.too_soon_ages.has(later.age) }
    }
  }

  claim every age in result.flags.too_soon_ages {
    @schedule.percent_at(age) > 0 and any earlier in @schedule.cuts { 0 < age - earlier.age < 3 }
  }

  // The slender periods go by this plan's own limit, and the crowded ones by its own line.
  claim every age, year in result.years {
    covers(result.flags.slender, age)
      == (year.before_cut.slenderness(year.height) > @limits.slenderness)
  }

  claim every age in 1..result.years.size {
    spec room = result.site.room_at(result.years[age].before_cut.diameter)
    covers(result.flags.crowded, age) == (result.entering(age) > room)
  }

  // The flags ahead are the same ones, without those of past years.
  claim result.first_age_ahead == @first_age_ahead()
  claim identical(
    result.flags_ahead,
    Flags(result.years, @schedule, @limits, from: @first_age_ahead()),
  )
  claim every age in 0..result.years.size {
    spec (all, ahead) = (result.flags, result.flags_ahead)
    spec is_ahead = age >= @first_age_ahead()
    covers(ahead.crowded, age) == (is_ahead and covers(all.crowded, age))
      and covers(ahead.slender, age) == (is_ahead and covers(all.slender, age))
      and ahead.heavy_ages.has(age) == (is_ahead and all.heavy_ages.has(age))
      and ahead.too_soon_ages.has(age) == (is_ahead and all.too_soon_ages.has(age))
  }

  // There's always something left for the final harvest.
  claim every year in result.years { year.standing.count > 0 }

  site = @site()
  years = grow(site, @schedule)
  flags = Flags(years, @schedule, @limits)
  prove every age in flags.heavy_ages { @schedule.percent_at(age) > @limits.share } by {
    a_heavy_cut_was_set_too_high(@limits, years[age], @schedule.percent_at(age))
  }

  flags_ahead = Flags(years, @schedule, @limits, from: @first_age_ahead())
  Forecast { site, years, flags, first_age_ahead: @first_age_ahead(), flags_ahead }
}

// The living trees that a year starts with: those that were measured, or else last year's.
spec fn Forecast.entering(self, age: Int) -> Int {
  require 0 < age < @years.size

  found = @site.measured_at(age) else return @years[age - 1].standing.count
  min(found.count, @site.planted - @years[age - 1].total_felled)
}

// Drops the thinnings that are still to come.
pub fn Plan.with_only_done_cuts(self) -> Plan {
  claim result.schedule.harvest_age == @schedule.harvest_age
  claim has_same_cuts_before(@schedule, result.schedule, @first_age_ahead())
  claim every cut in result.schedule.cuts { cut.age < @first_age_ahead() }
  claim if @today is none { result.schedule.cuts.is_empty() }
  claim identical(result, Plan { ..self, schedule: result.schedule })

  @with_schedule(@schedule.before(@first_age_ahead()))
}

pub fn Forecast.final_year(self) -> Year {
  claim identical(some(result), @years.last())

  @years[@years.size - 1]
}

// A measurement can find thinner trunks or more trees than the model had, so these two needn't be
// those of the final year.
pub fn Forecast.thickest(self) -> F64 {
  @years.map(year => year.standing.diameter).max() else panic("a stand always has some years")
}

pub fn Forecast.fewest(self) -> Int {
  @years.map(year => year.standing.count).min() else panic("a stand always has some years")
}

// A measured count that's more than the earlier thinnings leave.
pub data Overcount { counted: Int, left: Int }

pub fn Forecast.overcount(self) -> Overcount? {
  measured = try @site.measured
  left = @site.planted - @years[measured.age - 1].total_felled
  if measured.trees.count <= left { return none }
  Overcount { counted: measured.trees.count, left }
}

// The trees that die after today's year.
pub fn Forecast.deaths_ahead(self) -> Int { @years[@first_age_ahead + 1..].sum(year => year.died) }

pub fn Forecast.worst_slenderness_ahead(self) -> Int {
  ratios = @years[@first_age_ahead..].map(year => year.before_cut.slenderness(year.height))
  ratios.max() else panic("today is one of the years")
}

pub fn Forecast.cut_timber(self, year: Year) -> F64 { @site.timber(year.cut, year.height) }

pub fn Forecast.standing_timber(self, year: Year) -> F64 {
  @site.timber(year.standing, year.height)
}

pub fn Forecast.timber_harvested(self) -> F64 {
  @years[..@first_age_ahead].sum(year => @cut_timber(year))
}

pub fn Forecast.timber_to_come(self) -> F64 {
  @years[@first_age_ahead..].sum(year => @cut_timber(year)) + @standing_timber(@final_year())
}

pub fn Forecast.total_timber(self) -> F64 { @timber_harvested() + @timber_to_come() }
