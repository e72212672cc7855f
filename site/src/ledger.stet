// A forecast as the rows of a table.
import csv
import fields { Fields }
import ./flags { Flags, covers }
import ./plan { Forecast }
import ./schedule { Schedule }
import ./stand { Year }
import ./words { plain_tenths }

// `cut_index` is a thinning's place in its schedule, and is none for the final harvest.
pub data Harvest {
  cut_index: Size?,
  age: Int,
  percent: Int,
  trees: Int,
  diameter: F64,
  timber: F64,
  is_heavy: Bool,
  is_too_soon: Bool,
}

pub Harvest is Fields

pub fn harvests(schedule: Schedule, forecast: Forecast) -> List<Harvest> {
  // Each thinning has a row, with its own year's trees and flags.
  claim result.size == schedule.cuts.size + 1
  claim every index, cut in schedule.cuts {
    spec row = result[index]
    row.cut_index == index
      and row.age == cut.age
      and row.percent == cut.percent
      and row.trees == forecast.years[cut.age].cut.count
      and row.is_heavy == forecast.flags.heavy_ages.has(cut.age)
      and row.is_too_soon == forecast.flags.too_soon_ages.has(cut.age)
  }

  claim every index, cut in schedule.cuts {
    spec year = forecast.years[cut.age]
    identical(result[index].diameter, year.cut.diameter)
      and identical(result[index].timber, forecast.site.timber(year.cut, year.height))
  }

  // The final harvest takes all the rest, and isn't a thinning to be flagged.
  spec final = result[schedule.cuts.size]
  claim final.cut_index is none and not final.is_heavy and not final.is_too_soon
  claim forecast.years.last()?.standing.count == final.trees

  var rows = List<Harvest>()
  for index, cut in schedule.cuts {
    year = forecast.years[cut.age]
    rows.push(Harvest {
      cut_index: index,
      age: cut.age,
      percent: cut.percent,
      trees: year.cut.count,
      diameter: year.cut.diameter,
      timber: forecast.cut_timber(year),
      is_heavy: forecast.flags.heavy_ages.has(cut.age),
      is_too_soon: forecast.flags.too_soon_ages.has(cut.age),
    })
  }

  last = forecast.final_year()
  rows.push(Harvest {
    cut_index: none,
    age: last.age,
    percent: 100,
    trees: last.standing.count,
    diameter: last.standing.diameter,
    timber: forecast.standing_timber(last),
    is_heavy: false,
    is_too_soon: false,
  })

  rows
}

// Trunks are measured before any cut, and trees are counted after it.
pub data YearRow {
  age: Int,
  height: F64,
  diameter: F64,
  slenderness: Int,
  standing: Int,
  felled: Int,
  dead: Int,
  timber: F64,
  flags: Text,
}

pub YearRow is Fields

// Returns a row for each year. The last has the final harvest, which leaves nothing standing.
pub fn year_rows(forecast: Forecast) -> List<YearRow> {
  claim never panics
  claim result.size == forecast.years.size
  claim every age, row in result {
    spec year = forecast.years[age]
    row.standing + row.felled + row.dead
      == year.standing.count + year.total_felled + year.total_dead
  }

  // Each tree is in its own column, and the timber is that of the trees felled in that year.
  claim every age, row in result {
    spec year = forecast.years[age]
    row.dead == year.total_dead
      and if year.age < forecast.years[result.size - 1].age {
        row.felled == year.total_felled
          and identical(row.timber, forecast.site.timber(year.cut, year.height))
      } else {
        row.standing == 0
          and identical(row.timber, forecast.site.timber(year.standing, year.height))
      }
  }

  // Each row names its own year's flags.
  claim every age, row in result {
    row.flags == flag_names(forecast.flags, forecast.years[age]).join(", ")
  }

  forecast.years.map(year => year_row(forecast, year))
}

fn year_row(forecast: Forecast, year: Year) -> YearRow {
  row = YearRow {
    age: year.age,
    height: year.height,
    diameter: year.before_cut.diameter,
    slenderness: year.before_cut.slenderness(year.height),
    standing: year.standing.count,
    felled: year.total_felled,
    dead: year.total_dead,
    timber: forecast.cut_timber(year),
    flags: flag_names(forecast.flags, year).join(", "),
  }

  if year.age < forecast.final_year().age { return row }
  YearRow {
    ..row,
    standing: 0,
    felled: row.felled + row.standing,
    timber: forecast.standing_timber(year),
  }
}

fn flag_names(flags: Flags, year: Year) -> List<Text> {
  claim result.has("Measured") == year.is_measured
  claim result.has("Crowded") == covers(flags.crowded, year.age)
  claim result.has("Slender") == covers(flags.slender, year.age)
  claim result.has("Heavy cut") == flags.heavy_ages.has(year.age)
  claim result.has("Close cuts") == flags.too_soon_ages.has(year.age)

  var names = List<Text>()
  if year.is_measured { names.push("Measured") }
  if flags.crowded.any(period => period.has(year.age)) { names.push("Crowded") }
  if flags.slender.any(period => period.has(year.age)) { names.push("Slender") }
  if flags.heavy_ages.has(year.age) { names.push("Heavy cut") }
  if flags.too_soon_ages.has(year.age) { names.push("Close cuts") }
  names
}

// Each of a YearRow's fields, in order, with its heading.
pub const year_headings: List<(Text, Text)> = [
  ("age", "Age"),
  ("height", "Height (m)"),
  ("diameter", "Trunks (cm)"),
  ("slenderness", "Slenderness"),
  ("standing", "Standing"),
  ("felled", "Felled"),
  ("dead", "Dead"),
  ("timber", "Timber cut (m³)"),
  ("flags", "Flags"),
]

pub fn spreadsheet(rows: [YearRow]) -> Text {
  var sheet = csv.Writer.for_people(',')
  sheet.write_row(year_headings.map(heading => heading.1))
  for row in rows {
    sheet.write_row([
      "{row.age}", plain_tenths(row.height), plain_tenths(row.diameter), "{row.slenderness}",
      "{row.standing}", "{row.felled}", "{row.dead}", plain_tenths(row.timber), row.flags,
    ])
  }

  // Without this mark, Excel wouldn't read the file as UTF-8.
  "\u{feff}{sheet.take_text()}"
}
