// The ways in which the page measures a stand's living trees.
import ./growth { Site, Trees }
import ./plan { Forecast }
import ./stand { Year }
import ./words { tenths, whole }

pub table Measure | label: Str        | unit: Str {
  crowding        | "Crowding"        | "% of the line"
  thickness       | "Trunk thickness" | " cm"
  slenderness     | "Slenderness"     | " to 1"
  timber          | "Standing timber" | " m³"
}

pub fn Measure.of(self, site: Site, trees: Trees, height: F64) -> F64 {
  match self {
    :crowding => 100.0 * site.crowding(trees)
    :thickness => trees.diameter
    :slenderness => trees.exact_slenderness(height)
    :timber => site.timber(trees, height)
  }
}

// In the year of a thinning, this gives the measure both before and after it.
fn Measure.during(self, site: Site, year: Year) -> List<F64> {
  year.stages().map(trees => @of(site, trees, year.height))
}

pub fn Measure.describe(self, site: Site, year: Year) -> Text {
  values = @during(site, year)
  texts = values.map(value => if self is :thickness { tenths(value) } else { whole(value) })
  texts.join(" → ") + @unit
}

pub data Reading { age: Int, value: F64 }

// The year of a thinning has two readings, which make the upright edge of a tooth.
pub fn Measure.readings(self, forecast: Forecast) -> List<Reading> {
  forecast.years.flat_map(year => @during(forecast.site, year)
    .map(value => Reading { age: year.age, value }))
}
