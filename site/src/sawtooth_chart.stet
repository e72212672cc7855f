// The main chart, where thinnings are dragged.
import ./axes { Spot, points }
import ./chart { Chart, Pin }
import ./planner
import ./sawtooth { Sawtooth, frame_for }

live saw = Sawtooth { frame: frame_for(planner.forecast), site: planner.forecast.site }
live years = planner.forecast.years
live flags = planner.forecast.flags

pub view SawtoothChart() {
  <p class="y-title">"Trees per hectare"</p>
  <Chart
    id="sawtooth"
    frame={@saw.frame}
    label="Trees per hectare against trunk thickness"
    x_title="Average trunk thickness (cm)"
  >
    view lines() { <Lines/> }
    <Pin class="zone-name" spot={Spot { x: 98.0, y: 3.0 }}>
      <strong>"Too crowded"</strong>
      "Trees die above the line"
    </Pin>
    <Decades/>
  </Chart>
  <ul class="legend">
    <li class="key-plan">"Your plan"</li>
    <li class="key-unthinned">"Never thinned"</li>
    <li class="key-dying">"Trees dying"</li>
    <li class="key-slender">"Slender trunks"</li>
    <li class="key-heavy">"Heavy cut"</li>
  </ul>
}

view Lines() {
  <polygon class="blade" points={points(@saw.blade(@years))}/>
  <polygon class="crowded-zone" points={points(@saw.crowded_zone())}/>
  <polyline class="crowding-line" points={points(@saw.crowding_line())}/>
  <polyline class="unthinned-line" points={points(@saw.path(planner.unthinned.years))}/>
  for period in @flags.slender {
    <polyline class="slender-line" points={points(@saw.stretch(@years, period))}/>
  }
  <polyline class="plan-line" points={points(@saw.path(@years))}/>
  for period in @flags.dying {
    <polyline class="dying-line" points={points(@saw.stretch(@years, period))}/>
  }
  for age in @flags.heavy_ages {
    <polyline class="heavy-line" points={points(@saw.drop(@years[age]))}/>
  }
}

// Time runs along the path, so every tenth year is marked on it.
view Decades() {
  for age in 10..@years.size - 1 by 10 {
    if not @years[age].is_thinned() {
      <Pin class="decade" spot={@saw.spot(@years[age].standing)}><span>"{age} yr"</span></Pin>
    }
  }
}
