// What a plan is warned about: thinnings that are heavy or come too soon, and periods of slender
// trunks or of crowding.
import json { Json }
import ./schedule { Schedule }
import ./stand { Year }

pub type ShareLimit = Int where 5 <= it <= 75
pub type SlendernessLimit = Int where 60 <= it <= 110

pub data Limits { share: ShareLimit = 35, slenderness: SlendernessLimit = 80 }
pub Limits is Json

// Returns the percentage of its trees that a year's thinning fells. It's rounded up, so that a cut
// that's over the limit never seems to be on it.
pub fn felled_percent(year: Year) -> Int {
  spec living = year.cut.count + year.standing.count
  claim if living > 0 {
    (result - 1) * living < year.cut.count * 100 <= result * living
  }

  if year.cut.count == 0 { return 0 }
  (year.cut.count * 100).ceil_div(year.cut.count + year.standing.count)
}

pub fn Limits.is_too_heavy(self, year: Year) -> Bool {
  claim result == (year.cut.count * 100 > @share * (year.cut.count + year.standing.count))

  // That's the same as leaving too few.
  claim result
    == (year.standing.count * 100 < (100 - @share) * (year.cut.count + year.standing.count))

  felled_percent(year) > @share
}

// Rounding down to whole trees can only make a cut lighter than it was set.
pub proof fn a_heavy_cut_was_set_too_high(limits: Limits, year: Year, percent: Int) {
  require percent >= 0 and year.cut.count == (year.cut.count + year.standing.count) * percent / 100

  claim if limits.is_too_heavy(year) { percent > limits.share }
}

// A thinning takes the thinnest trunks, so a year is judged by how they stood before it.
pub fn Limits.is_too_slender(self, year: Year) -> Bool {
  year.before_cut.slenderness(year.height) > @slenderness
}

// A run of ages, with both of its ends.
pub data Period { key first: Int, last: Int }

pub fn Period.of_one(age: Int) -> Period { Period { first: age, last: age } }

pub fn Period.has(self, age: Int) -> Bool { @first <= age <= @last }

pub fn Period.years(self) -> Int { @last - @first + 1 }

// Trees die in every `crowded` year but a measured one.
// `too_soon_ages` has only the later thinning of each close pair, since a later cut must never
// change an earlier year's flags.
pub data Flags {
  heavy_ages: List<Int>,
  too_soon_ages: List<Int>,
  slender: List<Period>,
  crowded: List<Period>,
}

// Years before `from` raise no flags.
pub fn Flags.new(years: [Year], schedule: Schedule, limits: Limits, from: Int = 0) -> Flags {
  claim every age, year in years {
    result.heavy_ages.has(age) == (year.age >= from and limits.is_too_heavy(year))
  }

  claim every age, year in years {
    result.too_soon_ages.has(age) == (year.age >= from and schedule.thins_too_soon_at(age))
  }

  claim every age, year in years {
    covers(result.slender, age) == (year.age >= from and limits.is_too_slender(year))
  }

  claim every age, year in years {
    covers(result.crowded, age) == (year.age >= from and year.is_crowded)
  }

  claim is_tidy(result.slender, years.size) and is_tidy(result.crowded, years.size)

  // The flagged cuts are listed in order, once each, and nothing else is.
  claim every age in result.heavy_ages { 0 <= age < years.size }
  claim every i in 1..result.heavy_ages.size { result.heavy_ages[i - 1] < result.heavy_ages[i] }
  claim every age in result.too_soon_ages { 0 <= age < years.size }
  claim every i in 1..result.too_soon_ages.size {
    result.too_soon_ages[i - 1] < result.too_soon_ages[i]
  }

  var heavy_ages = List<Int>(), too_soon_ages = List<Int>()
  for age, year in years {
    if year.age >= from and limits.is_too_heavy(year) { heavy_ages.push(age) }
    if year.age >= from and schedule.thins_too_soon_at(age) { too_soon_ages.push(age) }
  }

  Flags {
    heavy_ages,
    too_soon_ages,
    slender: periods(years.map(year => year.age >= from and limits.is_too_slender(year))),
    crowded: periods(years.map(year => year.age >= from and year.is_crowded)),
  }
}

pub fn Flags.is_clear(self) -> Bool {
  @heavy_ages.is_empty()
    and @too_soon_ages.is_empty()
    and @slender.is_empty()
    and @crowded.is_empty()
}

// This names every field of Flags, so it won't compile until a new flag is compared too.
pub spec fn has_same_flags_at(a: Flags, b: Flags, age: Int) -> Bool {
  Flags { heavy_ages, too_soon_ages, slender, crowded } = a
  heavy_ages.has(age) == b.heavy_ages.has(age)
    and too_soon_ages.has(age) == b.too_soon_ages.has(age)
    and covers(slender, age) == covers(b.slender, age)
    and covers(crowded, age) == covers(b.crowded, age)
}

pub spec fn covers(periods: [Period], age: Int) -> Bool {
  any period in periods { period.first <= age <= period.last }
}

// The periods are within the first `size` years, and in order, with a gap between each two.
spec fn is_tidy(periods: [Period], size: Int) -> Bool {
  (every period in periods { 0 <= period.first <= period.last < size })
    and every i in 1..periods.size { periods[i - 1].last + 1 < periods[i].first }
}

// Joins the marked ages into periods.
fn periods(marks: [Bool]) -> List<Period> {
  claim every age, is_marked in marks { covers(result, age) == is_marked }
  claim is_tidy(result, marks.size)

  var found = List<Period>(), first = 0
  for age, is_marked in marks {
    // The run from `first` is still open, and the marks before it have all been dealt with.
    invariant 0 <= first <= age and every open in first..age { marks[open] }
    invariant first == age or marks.get(age) == true
    invariant every period in found { period.last < first }
    invariant every done in 0..first { covers(found, done) == marks[done] }

    if is_marked and marks.get(age + 1) == true { continue }
    if is_marked { found.push(Period { first, last: age }) }
    first = age + 1
  }

  found
}
