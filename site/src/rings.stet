// The end of an average log, in the plan and in its baseline, in the year that's being looked at.
import ./planner
import ./stand { Year }
import ./viewing
import ./words { tenths }
import ./wording

const years_per_ring = 5

// Both logs are drawn to one scale, at which the thicker one just fits at its thickest.
live widest = max(planner.forecast.thickest(), planner.baseline.thickest())

pub view Rings() {
  <div class="logs">
    <LogEnd years={planner.forecast.years} name="Your plan"/>
    <LogEnd years={planner.baseline.years} name={wording.baseline_label}/>
  </div>
}

view LogEnd(years: [Year], name: Str) {
  now = years.get(viewing.age) else return

  <figure>
    <svg
      viewBox="-52 -52 104 104"
      role="img"
      aria-label="A trunk, with a ring every {years_per_ring} years"
    >
      <circle class="bark" r={radius(now)}/>
      for age in years_per_ring..now.age by years_per_ring {
        // A measurement can find a trunk thinner than the model had it in earlier years.
        if radius(years[age]) < radius(now) { <circle class="ring" r={radius(years[age])}/> }
      }
    </svg>
    <figcaption>"{name} "<strong>"{tenths(now.standing.diameter)} cm"</strong></figcaption>
  </figure>
}

fn radius(year: Year) -> F64 { 50.0 * year.standing.diameter / @widest }
