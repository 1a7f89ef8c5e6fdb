// The table of what each person kept, on the screen and as a spreadsheet.
import avatar { Avatar }
import browser
import csv
import fields
import messages { translate }
import extra/data_table { Column, DataTable, FilterOption }
import ../../share/names { SearchTerms }
import ../../src/directory { Colleague }
import ../../src/fiscal { Period }
import ../../src/totals { Standing }
import ./person { OnlyThroughOthers, PersonLink }

// The columns list `terms` in `also_shows`, so that the search looks there too.
pub data Row {
  person: Colleague,
  terms: SearchTerms,
  is_only_through_others: Bool,
  kept: Int,
  kept_when_commended: Int,
  kept_when_thanked: Int,
  passed_on: Int,
}

pub Row is fields.Fields

pub fn Row.new(standing: Standing) -> Row {
  Standing { person, kept, tally, is_only_through_others } = standing
  Row {
    terms: SearchTerms(person.name, person.department),
    person,
    is_only_through_others,
    kept,
    kept_when_commended: tally.kept_when_commended,
    kept_when_thanked: tally.kept_when_thanked,
    passed_on: tally.passed_on,
  }
}

pub fn columns() -> List<Column> {
  ways =
    [false, true].map(is_only => FilterOption { value: "{is_only}", label: reach_text(is_only) })
  [
    data_table.column("person.name", translate("Name"), cell_class: "wrap", also_shows: [
      "person.department", "terms.name", "terms.department",
    ]),
    data_table.column("person.department", translate("Department"), filter: true, hidden: true),
    data_table.column("is_only_through_others", translate("Reached"), options: ways),
    data_table.column("kept", translate("Kept"), cell_class: "card-top"),
    data_table.column("kept_when_commended", translate("Kept from heads"), cell_class: "wide-only"),
    data_table.column(
      "kept_when_thanked",
      translate("Kept from colleagues"),
      cell_class: "wide-only",
    ),
    data_table.column("passed_on", translate("Passed on")),
  ]
}

fn reach_text(is_only_through_others: Bool) -> Text {
  if is_only_through_others { translate("Only through others") } else { translate("Directly") }
}

pub view TotalsTable(table: data_table.table<Row>) {
  live most_kept = table.records.map(row => row.kept).max() else 0

  <DataTable
    table={table}
    class="totals"
    label={translate("Totals")}
    empty={translate("Nobody was commended in this period.")}
  >
    view cell(row, field) {
      match field {
        "person.name" => {
          <span class="who">
            <Avatar name={row.person.name} aria-hidden="true"/>
            <span>
              <PersonLink person={row.person}/> " " <small>{row.person.department}</small>
            </span>
          </span>
        }
        "is_only_through_others" if row.is_only_through_others => <OnlyThroughOthers/>
        "is_only_through_others" => "{reach_text(false)}"
        "kept" => <KeptBar row={row} most={@most_kept}/>
        else => "{table.cell_text(row, field)}"
      }
    }
  </DataTable>
}

view KeptBar(row: Row, most: Int) {
  <span class="kept">
    <span class="bar" aria-hidden="true">
      <span style.flex-grow={row.kept_when_commended}></span>
      <span class="thanked" style.flex-grow={row.kept_when_thanked}></span>
      <span class="rest" style.flex-grow={most - row.kept}></span>
    </span>
    <strong>{row.kept.with_commas()}</strong>
  </span>
}

pub fn download(rows: [Row], period: Period) {
  var sheet = csv.Writer.for_people(',', [:words, :words])
  sheet.write_row(columns().map(column => column.label))
  for row in rows {
    figures = [row.kept, row.kept_when_commended, row.kept_when_thanked, row.passed_on]
    sheet.write_cell(row.person.name)
    sheet.write_cell(row.person.department)
    sheet.write_cell(reach_text(row.is_only_through_others))
    for figure in figures { sheet.write_cell("{figure}") }
    sheet.end_row()
  }

  // Without the mark at the start, Excel misreads Japanese names.
  Files.download(File(["\u{feff}{sheet.take_text()}"], file_name(period)))
}

fn file_name(period: Period) -> Text {
  match (period.year, period.half) {
    (none, _) => "thanks-all-time.csv"
    (some(year), none) => "thanks-{year}.csv"
    (some(year), some(half)) => "thanks-{year}-{half.name}-half.csv"
  }
}
