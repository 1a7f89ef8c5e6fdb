// All the thanks that one person has had.
import avatar { Avatar }
import messages { translate }
import ../../src/account
import ../../src/totals { Thanks }
import ./figure { Figure }
import ./layout { Shell }
import ./person { OnlyThroughOthers, PersonLink }
import ./words { japan_date }

table Say                         | text: Literal? {
  share(received: Int, held: Int) | `Given {received}, kept {held}`
}

Say is translated

view ColleagueScreen(id: Text) at "/colleagues/{id}" in Shell {
  live record = await Server.totals.record_of(id)
  live me = await Server.account.me()
  live standing = @record.standing
  live is_own = id == @me.id

  <title>{@standing.person.name}</title>
  <main class="flow">
    <div class="row">
      <Avatar class="portrait" name={@standing.person.name} aria-hidden="true"/>
      <hgroup>
        <h1>{@standing.person.name}</h1>
        <p>{@standing.person.department}</p>
      </hgroup>
      if @standing.is_only_through_others { <OnlyThroughOthers/> }
      if @standing.person.has_left { <span class="badge">{translate("Has left")}</span> }
    </div>
    <dl class="stats">
      <Figure label={translate("Points kept")} amount={@standing.kept}/>
      <Figure label={translate("Points passed on")} amount={@standing.tally.passed_on}/>
      <Figure
        label={translate("Times commended by a head")}
        amount={@standing.tally.times_commended}
      />
      <Figure
        label={translate("Times thanked by a colleague")}
        amount={@standing.tally.times_thanked}
      />
    </dl>
    <ul class="thanks">
      for thanks in @record.thanks { <ThanksCard thanks={thanks} is_own={@is_own}/> }
    </ul>
    if @record.thanks.is_empty() {
      <p class="empty">
        if @is_own {
          {translate("When someone thanks you, it will show up here.")}
        } else {
          {translate("Nothing has reached them yet.")}
        }
      </p>
    }
  </main>
}

view ThanksCard(thanks: Thanks, is_own: Bool) {
  <li class="card" class.from-head={thanks.is_from_head}>
    <h2><a href="/commendations/{thanks.commendation_id}">{thanks.title}</a></h2>
    <p class="written">{thanks.note}</p>
    <p class="row">
      <PersonLink person={thanks.giver}/>
      <span class="muted">{japan_date(thanks.given_at)}</span>
      <span class="badge end" class.gold={not thanks.is_from_head}>
        {say(:share(thanks.received, thanks.held))}
      </span>
    </p>
    if is_own and thanks.held > 0 {
      <a class="button small" href="/commendations/{thanks.commendation_id}">
        {translate("Pass some on")}
      </a>
    }
  </li>
}
