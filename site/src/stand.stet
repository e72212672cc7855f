// Grows a stand a year at a time. Each year its trees grow, crowding may kill some, and then any
// thinning is made. In a year that was measured, the trees that were found take the place of the
// first two steps. Trees are counted in whole numbers, so that none is lost to rounding.
import ./growth { Site, Trees }
import ./heights { oldest_age }
import ./schedule { Schedule, has_same_cuts_before, heaviest_cut }

const seedling_diameter = 0.5

pub data Year {
  age: Int,
  height: F64,
  is_measured: Bool,
  is_crowded: Bool,
  died: Size,
  before_cut: Trees,
  cut: Trees,
  standing: Trees,
  total_felled: Size,
  total_dead: Size,
}

pub fn Year.is_thinned(self) -> Bool { @cut.count > 0 }

// The living trees before and after a thinning, or just once in a year that has none.
pub fn Year.stages(self) -> List<Trees> {
  if @is_thinned() { [@before_cut, @standing] } else { [@standing] }
}

fn Year.counted(self) -> Int { @standing.count + @total_felled + @total_dead }

// Returns every year from planting to the eve of the final harvest, so a year's index is its age.
pub fn grow(site: Site, schedule: Schedule) -> List<Year> {
  claim result.size == schedule.harvest_age + 1
  claim every age, year in result { year.age == age }

  // Standing, felled and dead trees add up to the number planted.
  claim every year in result {
    year.standing.count + year.total_felled + year.total_dead == site.planted
  }

  claim result[0].standing.count == site.planted and result[0].died == 0
  claim not result[0].is_crowded and not result[0].is_measured

  // Each year starts as it should, and its cut goes to the right total.
  claim every age in 1..result.size {
    follows(site, result[age - 1], result[age])
      and result[age].total_felled == result[age - 1].total_felled + result[age].cut.count
  }

  claim every year in result {
    year.before_cut.count == year.cut.count + year.standing.count
  }

  claim if site.planted > 0 {
    every year in result { year.standing.count > 0 }
  }

  // Each thinning is made in its own year, and no tree is felled in any other.
  claim every age, year in result {
    year.cut.count == year.before_cut.count * schedule.percent_at(age) / 100
  }

  claim every age, year in result { identical(year, year_at(site, schedule, age)) }

  var years: List<Year> = [planting(site)]
  for age in 1..=schedule.harvest_age {
    years.push(next_year(site, years[age - 1], schedule.percent_at(age)))
  }

  years
}

// How a year stands before its cut, given the year before.
spec fn follows(site: Site, last: Year, year: Year) -> Bool {
  room = site.room_at(year.before_cut.diameter)
  if site.measured_at(year.age) is some(found) {
    // It has the trees that were found, or all that the thinnings left, and none of them dies.
    return year.is_measured
      and year.before_cut.count == min(found.count, site.planted - last.total_felled)
      and identical(year.before_cut.diameter, found.diameter)
      and year.is_crowded == (year.before_cut.count > room)
      and year.died == 0
  }

  // It has the trees that the last one left, and some die exactly when they're over the line.
  not year.is_measured
    and year.before_cut.count == last.standing.count - year.died
    and year.total_dead == last.total_dead + year.died
    and year.is_crowded == (last.standing.count > room)
    and year.is_crowded == (year.died > 0)
}

fn planting(site: Site) -> Year {
  seedlings = Trees { count: site.planted, diameter: seedling_diameter }
  Year {
    age: 0,
    height: site.heights[0],
    is_measured: false,
    is_crowded: false,
    died: 0,
    before_cut: seedlings,
    cut: Trees { ..seedlings, count: 0 },
    standing: seedlings,
    total_felled: 0,
    total_dead: 0,
  }
}

fn next_year(site: Site, last: Year, percent: Int) -> Year {
  require 0 <= percent <= heaviest_cut
  require 0 <= last.age < oldest_age and last.counted() == site.planted

  claim never panics
  claim result.age == last.age + 1 and result.counted() == last.counted()

  claim follows(site, last, result)

  // Each tree that's felled goes to the right total, and none comes back.
  claim result.total_felled == last.total_felled + result.cut.count
  claim result.before_cut.count == result.cut.count + result.standing.count

  // A thinning fells as many whole trees as it can without going over its share.
  claim 0 <= result.before_cut.count * percent - result.cut.count * 100 < 100

  // Neither crowding nor thinning ever empties the stand.
  claim if last.standing.count > 0 { result.standing.count > 0 }

  age = last.age + 1
  height = site.heights[age]
  measured = site.measured_at(age)
  unfelled = site.planted - last.total_felled
  grown = if measured is some(found) {
    Trees { ..found, count: min(found.count, unfelled) }
  } else {
    Trees { ..last.standing, diameter: site.thickened(last.standing, height - last.height) }
  }

  surplus = max(0, grown.count - site.room_at(grown.diameter))
  died = if measured is none { (surplus * site.assumptions.die_off).ceil_div(100) } else { 0 }
  before_cut = Trees { ..grown, count: grown.count - died }
  felled = before_cut.count * percent / 100
  (felled_diameter, left_diameter) = site.split_diameters(before_cut, felled)

  Year {
    age,
    height,
    is_measured: measured is not none,
    is_crowded: surplus > 0,
    died,
    before_cut,
    cut: Trees { count: felled, diameter: felled_diameter },
    standing: Trees { count: before_cut.count - felled, diameter: left_diameter },
    total_felled: last.total_felled + felled,
    total_dead: unfelled - before_cut.count,
  }
}

// The rest of this file proves that neither a cut nor a measurement reaches back in time, in the
// stand alone. past.stet and present.stet carry that on to the flags and the tables.

spec fn year_at(site: Site, schedule: Schedule, age: Int) -> Year {
  require 0 <= age <= oldest_age

  claim result.age == age and result.counted() == site.planted
  claim if site.planted > 0 { result.standing.count > 0 }

  if age == 0 { return planting(site) }
  next_year(site, year_at(site, schedule, age - 1), schedule.percent_at(age))
}

// The stand is exactly the same in both, in every year before `end`.
pub spec fn has_same_years_before(a: [Year], b: [Year], end: Int) -> Bool {
  every age in 0..end { identical(a.get(age), b.get(age)) }
}

// This holds by induction, since a year depends only on the one before it and on its own cut.
pub proof fn same_cuts_give_same_past(site: Site, a: Schedule, b: Schedule, end: Int) {
  require end <= min(a.harvest_age, b.harvest_age)
  require has_same_cuts_before(a, b, end)

  claim has_same_years_before(grow(site, a), grow(site, b), end)
}

// Nor does a measurement reach back in time.
pub proof fn a_measurement_keeps_the_past(
  a: Site,
  b: Site,
  schedule: Schedule,
  other: Schedule,
  end: Int,
) {
  require identical(b, Site { ..a, measured: b.measured }) and schedule.cuts == other.cuts
  require end <= min(schedule.harvest_age, other.harvest_age) + 1
  require every age in 0..end { a.measured_at(age) is none and b.measured_at(age) is none }

  claim has_same_years_before(grow(a, schedule), grow(b, other), end)
}
