import browser
import icons { Icon }
import extra/data_table
import widgets/tabs
import ./harvest_table { HarvestTable }
import ./ledger { spreadsheet, year_headings, year_rows }
import ./planner
import ./words { tenths }

table Listing | label: Str {
  harvests    | "Harvests"
  years       | "Every year"
}

pub view TimberPanel() {
  var listing = Listing.harvests

  <header>
    <h2>"Timber by year"</h2>
    <button class="ghost small" on.click={download()}>
      <Icon name={icons.download}/>"Download CSV"
    </button>
  </header>
  <tabs.Tabs
    id="listing"
    aria-label="Listings"
    items={Listing.all}
    selected={@listing}
    on.select={@listing = value}
  >
    view label(tab) { {tab.label} }
  </tabs.Tabs>
  <tabs.Panel id="listing">
    match @listing {
      :harvests => <HarvestTable/>
      :years => <YearTable/>
    }
  </tabs.Panel>
}

fn download() {
  Files.download(File([spreadsheet(year_rows(planner.forecast))], "cedar-thinning.csv"))
}

table width_of(field: Str) -> data_table.Width {
  "age"                            => 64
  "timber"                         => 150
  "flags"                          => 400
  "standing" or "felled" or "dead" => 96
  else                             => 104
}

view YearTable() {
  live columns = year_headings.map(
    ((field, heading)) => data_table.column(
      field,
      heading,
      sortable: field is "age" | "timber",
      width: width_of(field),
    )
  )
  live table = data_table.table(
    year_rows(planner.forecast),
    row => "{row.age}",
    @columns,
    default_sort: "age",
    is_paged: false,
  )

  <data_table.Table
    id="years"
    class="pin-first"
    table={@table}
    label="Every year"
    cards={false}
    style.max-height="26rem"
  >
    view cell(row, field) {
      match field {
        "height" => "{tenths(row.height)}"
        "diameter" => "{tenths(row.diameter)}"
        "standing" => "{row.standing.with_commas()}"
        "felled" => "{row.felled.with_commas()}"
        "dead" => "{row.dead.with_commas()}"
        "timber" => if row.timber > 0.0 { <strong>{tenths(row.timber)}</strong> }
        else => "{@table.cell_text(row, field)}"
      }
    }
  </data_table.Table>
  <p class="hint">
    "Trunks are measured before that year's cut. Trees are counted after it, and the felled and dead are totals so far."
  </p>
}
