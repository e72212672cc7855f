// The stand in one year: where every planted tree has gone, and how those that are left measure up.
import icons { Icon }
import ./grove { Grove }
import ./measures { Measure }
import ./planner
import ./rings { Rings }
import ./viewing
import ./words { tenths }

live site = planner.forecast.site

pub view YearPanel() {
  <h2>"The stand at age {viewing.age}"</h2>
  <div class="halves">
    <div class="scene">
      if viewing.is_at_end { <strong class="moment">"Eve of the harvest"</strong> }
      <Grove/>
      <Player/>
    </div>
    <div><Tally/><Measures/><Rings/></div>
  </div>
}

view Player() {
  <div class="player">
    <button
      class="icon"
      aria-label={if viewing.is_playing { "Pause" } else { "Play the years" }}
      on.click={viewing.play_or_pause()}
    >
      <Icon name={if viewing.is_playing { icons.pause } else { icons.play }}/>
    </button>
    <input
      type="range"
      aria-label="Age shown"
      min="0"
      max={planner.current.schedule.harvest_age}
      value={viewing.age}
      on.input={viewing.show(value)}
    />
  </div>
}

view Tally() {
  year = viewing.year

  <div class="tally-bar">
    <span class="standing" style.flex-grow={year.standing.count}></span>
    <span class="felled" style.flex-grow={year.total_felled}></span>
    <span class="dead" style.flex-grow={year.total_dead}></span>
  </div>
  <p class="tally">
    <span class="standing"><b>{year.standing.count.with_commas()}</b>" standing"</span>
    " + "
    <span class="felled"><b>{year.total_felled.with_commas()}</b>" felled"</span>
    " + "
    <span class="dead"><b>{year.total_dead.with_commas()}</b>" dead"</span>
    " = "
    <span><b>{@site.planted.with_commas()}</b>" planted"</span>
  </p>
}

view Measures() {
  <dl class="measures">
    <dt>"Height"</dt>
    <dd>"{tenths(viewing.year.height)} m"</dd>
    for measure in Measure.all {
      <dt>{measure.label}</dt>
      <dd>{measure.describe(@site, viewing.year)}</dd>
    }
  </dl>
}
