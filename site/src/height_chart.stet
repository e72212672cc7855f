// The chart on which the height growth curve is shaped.
import ./axes { Axis, Frame, Spot, points }
import ./chart { Chart }
import ./handle { Handle }
import ./heights { Ground, HeightCurve, PointIndex, oldest_age, point_ages, shortest, tallest }
import ./plan { Plan }
import ./planner
import ./words { tenths }

const frame = Frame {
  x: Axis.linear(0.0, F64(oldest_age), 5),
  y: Axis.linear(0.0, F64(tallest) / 10.0, 5),
}

fn with_height(index: PointIndex, meters: F64) -> Plan {
  height = (meters * 10.0).round().to_int_clamped(shortest, tallest)

  // Starting from the settled curve lets any points that a drag has pushed spring back.
  Plan { ..planner.settled, curve: planner.settled.curve.with_point(index, height) }
}

pub view HeightChart() {
  live meters = planner.forecast.site.heights
  live line = List.filled_by(@meters.size, age => frame.spot(F64(age), @meters[age]))

  <Chart id="heights" frame={frame} label="Height in meters against age" x_title="Age (years)">
    view lines() {
      <polygon class="plan-area" points={points(@line + [Spot { x: 100.0, y: 100.0 }])}/>
      <polyline class="plan-line" points={points(@line)}/>
    }
    for index, age in point_ages key index {
      height = @meters[age]
      <Handle
        chart="heights"
        id="height-{index}"
        aria-label="Height at age {age}, {tenths(height)} m"
        spot={frame.spot(F64(age), height)}
        on.move={planner.preview(with_height(index, frame.values(value).1))}
        on.nudge={planner.settle(with_height(index, height + F64(value.up) / 10.0))}
      >
        <span class="meters">{tenths(height)}</span>
      </Handle>
    }
  </Chart>
  <div class="grounds">
    <span id="grounds">"Ground"</span>
    <div class="segmented" role="group" aria-labelledby="grounds">
      for ground in Ground.all {
        <button
          class="small"
          aria-pressed={planner.current.curve == HeightCurve(ground)}
          on.click={planner.settle(Plan { ..planner.current, curve: HeightCurve(ground) })}
        >
          {ground.label}
        </button>
      }
    </div>
  </div>
}
