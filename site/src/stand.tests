import ./growth { Assumptions }
import ./heights { Ground, HeightCurve }
import ./helpers { cut_every_year, schedule_of }
import ./schedule { Percent }

type Age = Int where 5 <= it < 70

fn site_of(
  planted: Size,
  hectares: F64,
  ground: Ground = :average,
  assumptions: Assumptions = Assumptions {},
) -> Site {
  Site { planted, hectares, heights: HeightCurve(ground).by_age(), assumptions }
}

// The figures in these two tests were worked out separately, from the formulas in README.md.
test "a stand that's left alone starts dying at 17, and ends up slender" {
  years = grow(site_of(3000, 1.0), Schedule(70))
  expect years.first_where(year => year.died > 0)?.age == 17
  expect (years[70].standing.count, years[70].total_dead) == (1290, 1710)
  expect years[70].standing.diameter.is_near(25.53, 0.005)
  expect years[70].standing.slenderness(years[70].height) == 103
}

test "a thinned stand loses few trees, and ends up thicker" {
  years = grow(site_of(3000, 1.0), schedule_of([(16, 30), (23, 30), (32, 30), (45, 30)], 70))
  felled = years.filter(year => year.is_thinned()).map(year => (year.age, year.cut.count))
  expect felled == [(16, 900), (23, 628), (32, 438), (45, 307)]
  expect (years[70].standing.count, years[70].total_felled, years[70].total_dead) == (711, 2273, 16)
  expect years[70].standing.diameter.is_near(35.05, 0.005)
}

test "the heaviest cut, made every year, still leaves a tree" {
  last = grow(site_of(12_000_000, 1000.0), cut_every_year(heaviest_cut))[100]
  expect last.standing.count == 1 and last.standing.diameter.is_finite()
}

test "trunks only ever thicken, and thinning never leaves them thinner" (
  cuts: List<(Age, Percent)>,
  ground: Ground,
  assumptions: Assumptions,
) {
  site = site_of(30_000, 10.0, ground, assumptions)
  thinned = grow(site, schedule_of(cuts.map(((age, percent)) => (Int(age), percent)), 70))
  unthinned = grow(site, Schedule(70))
  for age in 1..=70 {
    year = thinned[age]
    expect thinned[age - 1].standing.diameter < year.before_cut.diameter <= year.standing.diameter
    expect year.standing.diameter >= unthinned[age].standing.diameter
  }
}
