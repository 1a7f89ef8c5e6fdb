// What everyone kept over a period, with a highlight on those who were reached only through others.
import icons { Icon }
import messages { translate }
import extra/data_table { Query }
import ../../share/names { for_table_search }
import ../../src/fiscal { Half, Period }
import ../../src/totals { Totals }
import ./figure { Figure }
import ./layout { Shell }
import ./totals_table { columns, download, Row, TotalsTable }

table Say                 | text: Literal? {
  fiscal_year(year: Text) | `Fiscal {year}`
}

Say is translated

view TotalsScreen(edit year: Int? = none, edit half: Half? = none) at "/totals" in Shell {
  live totals = await Server.totals.over(Period { year: @year, half: @half })
  live rows = @totals.standings.map(standing => Row(standing))
  var query = Query {}
  live table = data_table.table(
    @rows,
    row => row.person.id,
    columns(),
    @query,
    default_sort: "-kept",
    on.query: @query = Query { ..value, search: for_table_search(value.search) },
  )

  <title>{translate("Totals")}</title>
  <main class="flow">
    <header>
      <hgroup>
        <h1>{translate("Totals")}</h1>
        <p>{translate("What each person kept, after passing some on.")}</p>
      </hgroup>
      <div class="row">
        <PeriodPicker years={@totals.years} year={edit @year} half={edit @half}/>
        <button on.click={download(@table.matching_rows(), Period { year: @year, half: @half })}>
          <Icon name={icons.download}/>
          {translate("Download")}
        </button>
      </div>
    </header>
    <Figures totals={@totals}/>
    <TotalsTable table={@table}/>
    <p class="muted">
      {translate(
        "Gold rows are people whom no head commended in this period, but whose colleagues passed thanks to them."
      )}
    </p>
  </main>
}

view PeriodPicker(years: List<Int>, edit year: Int?, edit half: Half?) {
  <select aria-label={translate("Year")} value={edit @year} on.change={@half = none}>
    <option value="">{translate("All time")}</option>
    for choice in years {
      <option value={choice}>{say(:fiscal_year("{choice}"))}</option>
    }

    // A link may name a year in which nobody was commended.
    if @year is some(chosen) and not years.has(chosen) {
      <option value={chosen}>{say(:fiscal_year("{chosen}"))}</option>
    }
  </select>
  if @year is not none {
    <select aria-label={translate("Part of the year")} value={edit @half}>
      <option value="">{translate("April to March")}</option>
      <option value="first">{translate("April to September")}</option>
      <option value="second">{translate("October to March")}</option>
    </select>
  }
}

view Figures(totals: Totals) {
  live standings = totals.standings

  <dl class="stats">
    <Figure label={translate("Commendations")} amount={totals.commendation_count}/>
    <Figure label={translate("Points in all")} amount={@standings.sum(it => it.kept)}/>
    <Figure
      label={translate("Points kept by helpers")}
      amount={@standings.sum(it => it.tally.kept_when_thanked)}
    />
    <Figure
      label={translate("People reached only through others")}
      amount={@standings.count(it => it.is_only_through_others)}
    />
  </dl>
}
