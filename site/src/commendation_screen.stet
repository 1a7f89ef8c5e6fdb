// One commendation, with its diagram and the notes that went with its points.
import messages { translate }
import extra/zoomable { Zoomable }
import ../../src/reading { Commendation }
import ./certificate { Certificate }
import ./diagram { Diagram }
import ./layout { Shell }
import ./notes { Notes }

view CommendationScreen(id: Text) at "/commendations/{id}" in Shell {
  live commendation = await Server.reading.one(id)

  <title>{@commendation.title}</title>
  <main class="flow">
    <div class="parts">
      <Certificate commendation={@commendation}/>
      <section class="card stack">
        <h2>{translate("Where the thanks went")}</h2>
        <Zoomable label={translate("Diagram")}>
          <Diagram head={@commendation.head} branches={@commendation.branches}/>
        </Zoomable>
      </section>
      <aside class="stack"><Holdings commendation={@commendation}/></aside>
      <Notes commendation={@commendation}/>
    </div>
  </main>
}

view Holdings(commendation: Commendation) {
  live largest_first = commendation.branches.sorted_by(branch => -branch.held)

  <section class="card stack holdings">
    <h2>{translate("Who holds the points")}</h2>
    <div class="bar" aria-hidden="true">
      for branch in @largest_first if branch.held > 0 key branch.person.id {
        <span class.helper={branch.giver is not none} style.flex-grow={branch.held}></span>
      }
    </div>
    <ul class="list">
      for branch in @largest_first key branch.person.id {
        <li><div>{branch.person.name}</div><span class="number">"{branch.held}"</span></li>
      }
      <li class="total">
        <div>{translate("Total")}</div>
        <span class="number">"{commendation.branches.sum(branch => branch.held)}"</span>
      </li>
    </ul>
  </section>
}
