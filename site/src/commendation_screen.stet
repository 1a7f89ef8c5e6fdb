// One commendation, with its diagram and the notes that went with its points.
import messages { translate }
import extra/zoomable { Zoomable }
import ../../src/account
import ../../src/reading { Commendation }
import ../../src/waiting
import ./certificate { Certificate }
import ./diagram { Diagram }
import ./head_actions { HeadActions }
import ./keep_all { KeepAll }
import ./layout { Shell }
import ./notes { Notes }
import ./pass_form { PassForm }
import ./pass_plan { Plan }
import ./person { PersonLink }

view CommendationScreen(id: Text) at "/commendations/{id}" in Shell {
  live commendation = await Server.reading.one(id)
  live me = await Server.account.me()
  live keeping = await Server.waiting.keeping(id)
  var plan = Plan {}
  live own_branch = @commendation.branches.find_where(it => it.person.id == @me.id)
  live preview = if @own_branch is some(giver) { @plan.preview(@commendation, giver) } else { none }

  <title>{@commendation.title}</title>
  <main class="flow">
    <div class="parts">
      <Certificate commendation={@commendation}/>
      <section class="card stack">
        <h2>{translate("Where the thanks went")}</h2>
        <Zoomable label={translate("Diagram")}>
          <Diagram
            head={@commendation.head}
            branches={@preview else @commendation.branches}
            first_draft={@commendation.branches.size}
          />
        </Zoomable>
        if @preview is not none {
          <p class="muted">{translate("This is a preview. Nothing has been sent yet.")}</p>
        }
      </section>
      <aside class="stack">
        if @own_branch is some(own) {
          held = @commendation.branches[own].held
          if held > 0 {
            <PassForm commendation={@commendation} held={held} plan={edit @plan}/>
          } else {
            <p class="alert">{translate("You've passed on all of your points.")}</p>
          }
        }
        <KeepAll id={id} keeping={@keeping}/>
        if @me.is_head and @commendation.head.id == @me.id {
          <HeadActions commendation={@commendation}/>
        }
        <Holdings commendation={@commendation}/>
      </aside>
      <Notes commendation={@commendation} reader_id={@me.id}/>
    </div>
  </main>
}

view Holdings(commendation: Commendation) {
  live largest_first = commendation.branches.sorted_by(branch => -branch.held)

  <section class="card stack holdings">
    <h2>{translate("Who holds the points")}</h2>
    <div class="bar" aria-hidden="true">
      for branch in @largest_first if branch.held > 0 key branch.person.id {
        <span class.helper={branch.giver is not none} style.flex-grow={branch.held}></span>
      }
    </div>
    <ul class="list">
      for branch in @largest_first key branch.person.id {
        <li>
          <div><PersonLink person={branch.person}/></div><span class="number">"{branch.held}"</span>
        </li>
      }
      <li class="total">
        <div>{translate("Total")}</div>
        <span class="number">"{commendation.branches.sum(branch => branch.held)}"</span>
      </li>
    </ul>
  </section>
}
