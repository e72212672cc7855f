// The form for the plot count.
import ./forms { EntryForm }
import ./plan { Plan }
import ./planner
import ./plot { Hectares, Plot, PlotArea, PlotCount, Problem, Survey, densest, sparsest }
import ./today { living_count }
import ./words { trees, whole }

fn explain(problem: Problem) -> Text {
  match problem {
    :too_sparse =>
      "That's under {sparsest.with_commas()} trees per hectare, which is too few to model."
    :too_dense =>
      "That's over {densest.with_commas()} trees per hectare, which is too many to model."
    :larger_than_stand => "The plot can't be larger than the stand."
  }
}

live in_use = planner.current.plot
live site = planner.forecast.site
var count: PlotCount? = @in_use.count
var square_meters: PlotArea? = @in_use.square_meters
var hectares: Hectares? = @in_use.hectares

fn show_the_plan() {
  (@count, @square_meters, @hectares) = (@in_use.count, @in_use.square_meters, @in_use.hectares)
}

// Puts the entries in the plan, or else returns what's wrong with them.
pub fn submit() -> Text? {
  survey = Survey {
    count: @count else return "Count a whole number of trees, from 1 to 5,000.",
    square_meters: @square_meters
      else return "Give the plot in whole square meters, from 10 to 10,000.",
    hectares: @hectares
      else return "Give the stand in hectares, from 0.01 to 1,000, to two decimals.",
  }

  if survey.problem() is some(problem) { return explain(problem) }
  living = living_count(planner.current.today)
  if survey.count < living {
    return "That's fewer than the {living} that are living in the plot today."
  }

  planner.settle(Plan { ..planner.current, plot: survey })
  none
}

pub view PlotForm() {
  <EntryForm kind={:plot} class="plot-fields" in_use={@in_use} on.reset={show_the_plan()}>
    view fields() {
      <label>"Trees" <input inputmode="numeric" value={edit @count}/></label>
      <label>"Plot (m²)" <input inputmode="numeric" value={edit @square_meters}/></label>
      <label>"Stand (ha)" <input inputmode="decimal" value={edit @hectares}/></label>
    }
    <p class="planted"><strong>"{trees(@site.planted)} planted"</strong></p>
    <p class="planted">"{whole(@site.per_hectare(@site.planted))} per hectare"</p>
  </EntryForm>
}
