// A forecast as the rows of a table.
import fields { Fields }
import ./plan { Forecast }
import ./schedule { Schedule }
import ./stand { Year }

// `cut_index` is a thinning's place in its schedule, and is none for the final harvest.
pub data Harvest {
  cut_index: Size?,
  age: Int,
  percent: Int,
  trees: Int,
  diameter: F64,
  timber: F64,
}

pub Harvest is Fields

pub fn harvests(schedule: Schedule, forecast: Forecast) -> List<Harvest> {
  var rows = List<Harvest>()
  for index, cut in schedule.cuts {
    year = forecast.years[cut.age]
    rows.push(Harvest {
      cut_index: index,
      age: cut.age,
      percent: cut.percent,
      trees: year.cut.count,
      diameter: year.cut.diameter,
      timber: forecast.cut_timber(year),
    })
  }

  last = forecast.final_year()
  rows.push(Harvest {
    cut_index: none,
    age: last.age,
    percent: 100,
    trees: last.standing.count,
    diameter: last.standing.diameter,
    timber: forecast.standing_timber(last),
  })

  rows
}
