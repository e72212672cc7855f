// Each measure of the stand against its age. A press on any of them picks the year that's shown.
import ./axes { Axis, Frame, Spot, points }
import ./chart { Chart, Pin }
import ./flags { Period }
import ./measures { Measure, Reading }
import ./planner
import ./plan { Plan }
import ./presses { Hold }
import ./viewing

pub view Timelines() {
  <div class="timelines">
    for measure in Measure.all { <Timeline measure={measure}/> }
  </div>
}

// The level that a measure should stay under, and the periods in which it doesn't.
fn limit_of(measure: Measure) -> (F64, List<Period>)? {
  match measure {
    :crowding => (100.0, planner.forecast.flags.crowded)
    :slenderness => (F64(planner.current.limits.slenderness), planner.forecast.flags.slender)
    :thickness | :timber => none
  }
}

fn age_axis(plan: Plan) -> Axis { Axis.linear(0.0, F64(plan.schedule.harvest_age), 10) }

fn age_at(plan: Plan, spot: Spot) -> Int {
  age_axis(plan).value(spot.x).round().to_int_clamped(0, plan.schedule.harvest_age)
}

fn frame_for(measure: Measure, readings: [Reading]) -> Frame {
  var values = readings.map(reading => reading.value)
  if limit_of(measure) is some((limit, _)) { values.push(limit) }
  values.sort()
  Frame {
    x: age_axis(planner.current),
    y: Axis.linear(values[0], values[values.size - 1] * 1.02, 5),
  }
}

view Timeline(measure: Measure) {
  live planned = measure.readings(planner.forecast)
  live baseline = measure.readings(planner.baseline)
  live frame = frame_for(measure, @planned + @baseline)
  live site = planner.forecast.site
  live now = measure.of(@site, viewing.year.standing, viewing.year.height)
  live scrubber = Hold.timeline(measure)

  fn take_hold(press: PointerEvent) {
    aim = presses.aim else return
    presses.hold(@scrubber, press)

    // What was being typed may have brought the harvest before the year that was pressed.
    if age_at(aim.plan, aim.spot) > planner.current.schedule.harvest_age {
      presses.let_go(@scrubber)
    }
  }

  fn show_year_under(event: PointerEvent) {
    if presses.follow(@scrubber, event, "timeline-{measure.name}") is some(spot) {
      viewing.show(age_at(planner.current, spot))
    } else if presses.is_held_by(@scrubber, event.id) and presses.aim_at(@scrubber) is some(aim) {
      viewing.show(age_at(aim.plan, aim.spot))
    }
  }

  <figure>
    <figcaption>
      <strong>{measure.label}</strong>" {measure.describe(@site, viewing.year)}"
    </figcaption>
    <Chart
      id="timeline-{measure.name}"
      class="scrubber"
      frame={@frame}
      label="{measure.label} against age"
      x_title="Age (years)"
      on.pointerdown={take_hold(event)}
      on.pointermove={show_year_under(event)}
      on.pointerup={
        show_year_under(event)

        // If two fingers are down, lifting either one stops both.
        presses.let_go(@scrubber)
      }
    >
      view lines() {
        if limit_of(measure) is some((limit, periods)) {
          <Limit frame={@frame} limit={limit} periods={periods}/>
        }
        <polyline class="baseline-line" points={line(@frame, @baseline)}/>
        <polyline class="plan-line" points={line(@frame, @planned)}/>
      }
      if planner.age_today is some(today) {
        <span class="today" style.left="{@frame.x.percent(F64(today))}%">
          <span>"Today"</span>
        </span>
      }
      <Pin class="now" spot={@frame.spot(F64(viewing.age), @now)}/>
    </Chart>
  </figure>
}

view Limit(frame: Frame, limit: F64, periods: [Period]) {
  for period in periods {
    left = frame.x.percent(F64(period.first - 1))
    <rect class="over" x={left} width={frame.x.percent(F64(period.last)) - left} height="100"/>
  }

  start = frame.spot(0.0, limit)

  <polyline class="limit" points={points([start, Spot { ..start, x: 100.0 }])}/>
}

fn line(frame: Frame, readings: [Reading]) -> Text {
  points(readings.map(reading => frame.spot(F64(reading.age), reading.value)))
}
