// Turns a spot on the sawtooth chart back into a schedule. The chart has no axis for time, so each
// year that's allowed is tried, and the one that lands nearest to the pointer is taken.
import ./axes { Spot }
import ./growth { Trees }
import ./heights { oldest_age }
import ./plan { Plan }
import ./sawtooth { Sawtooth }
import ./schedule { Cut, Schedule, heaviest_cut, lightest_cut }
import ./stand { Year, grow }

pub fn drag_cut(saw: Sawtooth, plan: Plan, index: Size, to: Spot) -> Schedule {
  require index < plan.schedule.cuts.size

  // Wherever the pointer goes, the other cuts and the final harvest stay as they were.
  spec before = plan.schedule
  claim result.cuts.size == before.cuts.size and result.harvest_age == before.harvest_age
  claim every other, cut in before.cuts { other == index or result.cuts[other] == cut }

  // Nor does the cut cross today.
  claim (result.cuts[index].age < plan.first_age_ahead())
    == (before.cuts[index].age < plan.first_age_ahead())

  (diameter, density) = saw.frame.values(to)
  (first, last) = plan.room_to_slide(index)
  uncut = grow(saw.site, plan.schedule.without_cut(index))
  choices = uncut[first..=last].map(year => cut_leaving(saw, year, density))
  nearest =
    choices.min_by(cut => distance(diameter_left(saw, uncut[cut.age].standing, cut), diameter))
  plan.slide_cut(index, nearest else panic("a cut can always stay in its own year"))
}

pub fn drag_harvest(saw: Sawtooth, plan: Plan, to: Spot) -> Schedule {
  claim result.cuts == plan.schedule.cuts and result.harvest_age >= plan.first_age_ahead()

  years = grow(saw.site, plan.schedule.with_harvest_at(oldest_age))
  age = nearest_age(saw, years[plan.first_age_ahead()..], to)
    else panic("today is one of the years")
  plan.with_harvest_at(age).schedule
}

// Returns none if every year already has a cut.
pub fn free_age_near(saw: Sawtooth, schedule: Schedule, spot: Spot) -> Int? {
  years = grow(saw.site, schedule)
  free = years.filter(year => schedule.is_free(year.age))
  measured = saw.site.measured else return nearest_age(saw, free, spot)

  // The path can double back at a measurement, and then passes some thicknesses twice.
  before = nearest_age(saw, free.filter(year => year.age < measured.age), spot)
  since = nearest_age(saw, free.filter(year => year.age >= measured.age), spot)
  [before, since].filter_map(age => age).min_by(age => {
    there = saw.spot(years[age].standing)
    (there.x - spot.x).hypot(there.y - spot.y)
  })
}

fn nearest_age(saw: Sawtooth, years: [Year], spot: Spot) -> Int? {
  diameter = saw.frame.x.value(spot.x)
  years.min_by(year => distance(year.standing.diameter, diameter))?.age
}

fn cut_leaving(saw: Sawtooth, year: Year, density: F64) -> Cut {
  count = year.standing.count
  to_fell = F64(count) - density * saw.site.hectares
  nearest = (100.0 * to_fell / F64(count)).round().to_int_clamped(lightest_cut, heaviest_cut)

  // A cut rounds down to whole trees, so among a few trees the next percentage may come closer.
  heavier = min(nearest + 1, heaviest_cut)
  is_closer =
    distance(F64(count * heavier / 100), to_fell) < distance(F64(count * nearest / 100), to_fell)
  Cut { age: year.age, percent: if is_closer { heavier } else { nearest } }
}

fn diameter_left(saw: Sawtooth, trees: Trees, cut: Cut) -> F64 {
  saw.site.split_diameters(trees, trees.count * cut.percent / 100).1
}

fn distance(a: F64, b: F64) -> F64 { (a - b).abs() }
