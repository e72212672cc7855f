// The ways in which the page measures a stand's living trees.
import ./growth { Site, Trees }
import ./stand { Year }
import ./words { tenths, whole }

pub table Measure | label: Str        | unit: Str {
  crowding        | "Crowding"        | "% of the line"
  thickness       | "Trunk thickness" | " cm"
  slenderness     | "Slenderness"     | " to 1"
  timber          | "Standing timber" | " m³"
}

pub fn Measure.of(self, site: Site, trees: Trees, height: F64) -> F64 {
  match self {
    :crowding => 100.0 * site.crowding(trees)
    :thickness => trees.diameter
    :slenderness => trees.exact_slenderness(height)
    :timber => site.timber(trees, height)
  }
}

// In the year of a thinning, this gives the measure both before and after it.
pub fn Measure.describe(self, site: Site, year: Year) -> Text {
  values = year.stages().map(trees => @of(site, trees, year.height))
  texts = values.map(value => if self is :thickness { tenths(value) } else { whole(value) })
  texts.join(" → ") + @unit
}
