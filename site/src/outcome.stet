// What a plan comes to: its main figures, and its flags.
import icons { Icon }
import ./flags { Period, felled_percent }
import ./plan { Forecast }
import ./planner
import ./words { ages, trees, whole }

table Figure | label: Str {
  timber     | "Timber in all"
  thickness  | "Trunks at harvest"
  dead       | "Lost to crowding"
  slender    | "Slender for"
}

fn Figure.read(self, forecast: Forecast) -> Text {
  match self {
    :timber => "{whole(forecast.total_timber())} m³"
    :thickness => "{forecast.final_year().standing.diameter.to_fixed(1)} cm"
    :dead => trees(forecast.final_year().total_dead)
    :slender => forecast.flags.slender.sum(period => period.years()).with_noun("year", "years")
  }
}

pub view Figures() {
  <dl class="figures">
    for figure in Figure.all {
      <div class="panel">
        <dt>{figure.label}</dt>
        <dd class="amount">{figure.read(planner.forecast)}</dd>
        <dd class="compared">"{figure.read(planner.unthinned)} if never thinned"</dd>
      </div>
    }
  </dl>
}

pub view FlagList() {
  live flags = planner.forecast.flags

  <ul class="flags" aria-label="Flags">
    if @flags.count() == 0 {
      <li class="clear">
        <Icon name={icons.circle_check}/>
        <p>
          <strong>"No flags. "</strong>
          "No tree dies of crowding, no trunks grow too slender, and no cut is too heavy."
        </p>
      </li>
    }
    for age in @flags.heavy_ages {
      <li class="heavy">
        <Icon name={icons.axe}/>
        <p><strong>"Heavy cut at age {age}. "</strong>{heavy_detail(age)}</p>
      </li>
    }
    for period in @flags.dying {
      <li class="dying">
        <Icon name={icons.triangle_alert}/>
        <p><strong>"Too crowded at {ages(period)}. "</strong>{dying_detail(period)}</p>
      </li>
    }
    for period in @flags.slender {
      <li class="slender">
        <Icon name={icons.wind}/>
        <p><strong>"Slender trunks at {ages(period)}. "</strong>{slender_detail(period)}</p>
      </li>
    }
  </ul>
}

fn heavy_detail(age: Int) -> Text {
  percent = felled_percent(planner.forecast.years[age])
  "It fells {percent}% of the trees, and your limit is {planner.current.limits.share}%."
}

fn dying_detail(period: Period) -> Text {
  "Crowding kills {trees(planner.forecast.during(period).sum(year => year.died))}."
}

fn slender_detail(period: Period) -> Text {
  ratios = planner.forecast.during(period).map(year => year.before_cut.slenderness(year.height))
  worst = ratios.max() else panic("a period has at least one year")
  "At up to {worst} times as tall as they're thick, they may snap in snow or wind."
}
