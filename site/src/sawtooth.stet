// The shapes on the chart of tree count against trunk thickness.
import ./axes { Axis, Frame, Spot }
import ./flags { Period }
import ./growth { Site, Trees }
import ./heights { oldest_age }
import ./plan { Forecast, Plan }
import ./schedule { Schedule, youngest_cut }
import ./stand { Year }

// A well thinned trunk has about this many centimeters of diameter for each meter of height.
const usual_stoutness = 1.25

// The axes leave room for any usual plan on this site, so that they seldom change after a drag.
pub fn frame_for(forecast: Forecast) -> Frame {
  site = forecast.site
  var thinnest = forecast.years[youngest_cut].before_cut.diameter
  if site.measured is some(found) { thinnest = min(thinnest, found.trees.diameter * 0.96) }
  thickest = max(site.heights[oldest_age] * usual_stoutness, forecast.thickest() * 1.04)
  x = Axis.linear(thinnest, thickest, 9)
  planted = site.per_hectare(site.planted)
  usual_fewest = min(site.line_at(x.high) * 0.75, planted * 0.4)
  fewest = site.per_hectare(forecast.fewest())
  Frame { x, y: Axis.log(min(usual_fewest, fewest * 0.7), planted * 1.25) }
}

pub data Sawtooth { frame: Frame, site: Site }

pub fn Sawtooth.of(forecast: Forecast) -> Sawtooth {
  Sawtooth { frame: frame_for(forecast), site: forecast.site }
}

pub fn Sawtooth.spot(self, trees: Trees) -> Spot {
  @frame.spot(trees.diameter, @site.per_hectare(trees.count))
}

// Where the knobs and today's dot are drawn, and so where their labels hang.
pub data Anchors { cuts: List<Spot>, harvest: Spot, today: Spot? }

// A knob stays at the edge when a drag takes its year off the chart. The final harvest's sits near
// the floor, clear of a thinning that's made just before it.
pub fn Sawtooth.anchors(self, plan: Plan, years: [Year]) -> Anchors {
  Anchors {
    cuts: plan.schedule.cuts.map(cut => @spot(years[cut.age].standing).kept_inside()),
    harvest: Spot { ..@spot(years[plan.schedule.harvest_age].standing), y: 95.0 }.kept_inside(),
    today: plan.age_today().map(age => @spot(years[age].before_cut)),
  }
}

pub fn Sawtooth.path(self, years: [Year]) -> List<Spot> {
  years.flat_map(year => year.stages().map(trees => @spot(trees)))
}

// The part of the path that a period's years grow along, up to any cut in the last of them.
pub fn Sawtooth.stretch(self, years: [Year], period: Period) -> List<Spot> {
  var spots: List<Spot> = [@spot(years[max(0, period.first - 1)].standing)]
  spots += @path(years[period.first..period.last])
  spots.push(@spot(years[period.last].before_cut))
  spots
}

pub fn Sawtooth.drop(self, year: Year) -> List<Spot> {
  [@spot(year.before_cut), @spot(year.standing)]
}

// A straight line to a thinning's knob, from that of the thinning before it.
pub fn Sawtooth.tie(self, years: [Year], schedule: Schedule, age: Int) -> List<Spot> {
  earlier = schedule.cuts.last_where(cut => cut.age < age) else panic("the first cut has no tie")
  [@spot(years[earlier.age].standing), @spot(years[age].standing)]
}

// The area under the path.
pub fn Sawtooth.blade(self, years: [Year]) -> List<Spot> {
  path = @path(years)
  path + [Spot { ..path[path.size - 1], y: 100.0 }, Spot { ..path[0], y: 100.0 }]
}

// This starts just inside the left edge, since the line has no end at a diameter of zero.
pub fn Sawtooth.crowding_line(self) -> List<Spot> {
  List.filled_by(100, i => {
    diameter = @frame.x.value(F64(i + 1))
    @frame.spot(diameter, @site.line_at(diameter))
  })
}

// The area over the crowding line.
pub fn Sawtooth.crowded_zone(self) -> List<Spot> {
  line = @crowding_line()
  top = min(line[0].y, 0.0)
  line + [Spot { x: 100.0, y: top }, Spot { ..line[0], y: top }]
}
