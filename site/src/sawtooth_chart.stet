// The main chart, where thinnings are dragged.
import browser
import ./aiming { drag_cut, free_age_near }
import ./axes { Spot, points }
import ./chart { Beside, Chart, Pin }
import ./cut_handles { CutHandles }
import ./decades { decades }
import ./labels { place_labels }
import ./planner
import ./pointing { spot_under }
import ./presses
import ./sawtooth { Sawtooth, frame_for }
import ./sheet { Sheet }
import ./viewing
import ./wording

// The axes go by the settled plan, so that they hold still during a drag.
live frame = frame_for(planner.settled.forecast())
live saw = Sawtooth { frame: @frame, site: planner.forecast.site }
live years = planner.forecast.years
live flags = planner.forecast.flags

// The drawing area's size in rem, which is a guess until it's measured.
var blank_sheet = Sheet { width: 40.0, height: 26.0 }
live anchors = @saw.anchors(planner.current, @years)
live labels = place_labels(@blank_sheet, @anchors, planner.current)

// The year at which a press on the path would add a thinning.
var offered_age: Int? = none

pub view SawtoothChart() {
  <p class="y-title">"Trees per hectare"</p>
  <Chart
    id="sawtooth"
    tabindex="-1"
    frame={@saw.frame}
    label="Trees per hectare against trunk thickness"
    x_title="Average trunk thickness (cm)"
    on.mount={ResizeObserver(_ => measure(element)).observe(element)}
  >
    view lines() {
      <Lines/>
      <PathGrip/>
    }
    <Pin class="zone-name" spot={Spot { x: 98.0, y: 3.0 }}>
      <strong>"Too crowded"</strong>
      "Trees die above the line"
    </Pin>
    <Decades/>
    if @anchors.today is some(spot) and @labels.today is some(label) {
      <Pin class="today" spot={spot}>
        <Beside class="today-label" side={label.side}>"Today"</Beside>
      </Pin>
    }
    <Pin class="now" spot={@saw.spot(viewing.year.standing)}/>
    if @offered_age is some(age) and @years.get(age) is some(year) {
      <Pin class="offer" spot={@saw.spot(year.standing)}><span>"Thin at {age}"</span></Pin>
    }
    <CutHandles saw={@saw} anchors={@anchors} labels={@labels}/>
  </Chart>
  <ul class="legend">
    <li class="key-plan">"Your plan"</li>
    <li class="key-baseline">{wording.baseline_label}</li>
    <li class="key-crowded">"Trees dying"</li>
    <li class="key-slender">"Slender trunks"</li>
    <li class="key-heavy">"Heavy cut"</li>
    <li class="key-too-close">"Close cuts"</li>
    <li class="key-now">"Age shown"</li>
  </ul>
  <p id="sawtooth-keys" class="hint wide-only">
    "On a knob, ← and → change the year, ↑ and ↓ change the share, and Delete removes it."
  </p>
}

fn measure(chart: HTMLElement) {
  font_size = window.get_computed_style(document.document_element).get_property_value("font-size")
  rem = font_size.replace("px", "").to_float() else panic("a computed size is in pixels")
  box = chart.get_bounding_client_rect()
  @blank_sheet = Sheet { width: box.width / rem, height: box.height / rem }
}

view Lines() {
  <polygon class="plan-area" points={points(@saw.blade(@years))}/>
  <polygon class="crowded-zone" points={points(@saw.crowded_zone())}/>
  <polyline class="crowding-line" points={points(@saw.crowding_line())}/>
  <polyline class="baseline-line" points={points(@saw.path(planner.baseline.years))}/>
  for period in @flags.slender {
    <polyline class="slender-stretch" points={points(@saw.stretch(@years, period))}/>
  }
  <polyline class="plan-line" points={points(@saw.path(@years))}/>
  for period in @flags.crowded {
    <polyline class="crowded-stretch" points={points(@saw.stretch(@years, period))}/>
  }
  for age in @flags.heavy_ages {
    <polyline class="heavy-line" points={points(@saw.drop(@years[age]))}/>
  }
  for age in @flags.too_soon_ages {
    <polyline
      class="too-close-line"
      points={points(@saw.tie(@years, planner.current.schedule, age))}
    />
  }
}

// An unseen, wider copy of the path. A press on it adds a thinning, and goes on to drag that.
view PathGrip() {
  var added: Size = 0
  var last_release: PointerEvent? = none

  fn add(press: PointerEvent) {
    if @last_release is some(last) and presses.is_repeat(press, last) { return }
    aim = presses.aim else return
    age = free_age_near(Sawtooth.of(aim.plan.forecast()), aim.plan.schedule, aim.spot) else return

    // What was being typed may have taken that year, or brought the harvest before it.
    if not planner.current.schedule.is_free(age) or not presses.start_drag(press) { return }
    @offered_age = none
    @added = planner.current.schedule.cuts.count(cut => cut.age < age)
    planner.preview(planner.current.with_usual_cut(age))
  }

  fn move(event: PointerEvent) {
    if presses.follow(:draft, event, "sawtooth") is some(spot) {
      planner.preview_schedule(drag_cut(@saw, planner.current, @added, spot))
    } else if not presses.is_dragging {
      @offered_age = free_age_near(@saw, planner.current.schedule, spot_under(event, "sawtooth"))
    }
  }

  fn finish(release: PointerEvent) {
    if not presses.is_held_by(:draft, release.id) { return }
    @last_release = release
    Window.focus("cut-{@added}")
  }

  <polyline
    class="grip"
    points={points(@saw.path(@years))}
    on.pointerdown={add(event)}
    on.pointermove={move(event)}
    on.pointerup={finish(event)}
    on.pointerleave={@offered_age = none}
  />
}

view Decades() {
  for decade in decades(@labels.sheet, @saw, @years) {
    <Pin class="decade wide-only" spot={decade.spot}>
      if decade.has_label { <span>"{decade.age} yr"</span> }
    </Pin>
  }
}
