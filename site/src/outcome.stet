// What a plan comes to: its main figures, and its flags.
import icons { Icon }
import ./flags { Period, felled_percent }
import ./plan { Forecast }
import ./planner
import ./schedule { fewest_years_apart }
import ./words { ages, listed, tenths, trees, whole }
import ./wording

live ahead = planner.forecast.flags_ahead

type Figure = timber | thickness | dead | slender

fn Figure.label(self) -> Text {
  match self {
    :timber => wording.timber_label
    :thickness => "Trunks at harvest"
    :dead => "Lost to crowding"
    :slender => "Slender for"
  }
}

fn Figure.read(self, forecast: Forecast) -> Text {
  match self {
    :timber => "{whole(forecast.timber_to_come())} m³"
    :thickness => "{tenths(forecast.final_year().standing.diameter)} cm"
    :dead => trees(forecast.deaths_ahead())
    :slender =>
      forecast.flags_ahead.slender.sum(period => period.years()).with_noun("year", "years")
  }
}

pub view Figures() {
  <dl class="figures">
    for figure in Figure.all {
      <div class="panel">
        <dt>{figure.label()}</dt>
        <dd class="amount">{figure.read(planner.forecast)}</dd>
        <dd class="compared">
          other = figure.read(planner.baseline)
          if planner.age_today is not none {
            "{wording.baseline_label}: " <span>{other}</span>
          } else {
            "{other} if {wording.baseline_phrase}"
          }
        </dd>
      </div>
    }
  </dl>
}

// All four checks always show, so that what's below them doesn't jump as flags come and go.
pub view Checks() {
  <ul class="checks" aria-label="Flags">
    <CrowdingCheck/>
    <SlendernessCheck/>
    <ShareCheck/>
    <GapCheck/>
  </ul>
}

view CrowdingCheck() {
  deaths = planner.forecast.deaths_ahead()

  if @ahead.crowded.is_empty() {
    <Check title="Under the line">"No tree dies of crowding{wording.from_today}."</Check>
  } else {
    <Check
      class="crowded"
      icon={icons.triangle_alert}
      title="Too crowded at {ages(@ahead.crowded)}"
    >
      if planner.age_today is none {
        "Crowding kills {trees(deaths)}."
      } else if deaths == 0 {
        "No tree dies of it after this year."
      } else {
        "Crowding kills {trees(deaths)} after this year."
      }
    </Check>
  }
}

view SlendernessCheck() {
  shape = "Up to {planner.forecast.worst_slenderness_ahead()} times as tall as they're thick{wording.from_today}"

  if @ahead.slender.is_empty() {
    <Check title="Sturdy trunks">"{shape}, within your limit."</Check>
  } else {
    <Check class="slender" icon={icons.wind} title="Slender at {ages(@ahead.slender)}">
      "{shape}, trunks may snap in snow or wind."
    </Check>
  }
}

// This one names done thinnings too.
view ShareCheck() {
  limit = planner.current.limits.share
  heavy = planner.forecast.flags.heavy_ages

  if heavy.is_empty() {
    <Check title="No heavy cut">"No thinning fells more than {limit}% of the trees."</Check>
  } else {
    shares = heavy.map(age => "{felled_percent(planner.forecast.years[age])}%")
    <Check class="heavy" icon={icons.axe} title="Too heavy at {ages(heavy.map(Period.of_one))}">
      "Felling {listed(shares)} of the trees is over your limit of {limit}%."
    </Check>
  }
}

// So does this one, and it names both thinnings of each pair.
view GapCheck() {
  close = planner.current.schedule.close_ages()

  if close.is_empty() {
    <Check title="No thinnings too close">"None are under {fewest_years_apart} years apart."</Check>
  } else {
    <Check
      class="too-close"
      icon={icons.calendar_clock}
      title="Too close at {ages(close.map(Period.of_one))}"
    >
      "Cuts under {fewest_years_apart} years apart risk blowdown. The later of each pair is marked."
    </Check>
  }
}

view Check(title: Str, icon: icons.Drawing = icons.circle_check, children: view(), ...li) {
  <li ...>
    <Icon name={icon}/>
    <p><strong>{title}</strong>" "<span>children()</span></p>
  </li>
}
