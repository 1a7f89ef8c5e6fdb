// The first screen, which has everyone's commendations with the newest first.
import icons { Icon }
import messages { translate }
import ../../src/account
import ../../src/reading { Search }
import ../../src/totals
import ../../src/waiting
import ./commendation_card { CommendationCard }
import ./home_panels { BehindTheScenes, OwnPoints }
import ./layout { Shell }
import ./waiting_list { WaitingList }

view HomeScreen(
  edit search: Search = "",
  edit before: Text? = none,
  edit received_page: Int = 1,
  edit posted_page: Int = 1,
) at "/" in Shell {
  live me = await Server.account.me()
  live record = await Server.totals.own_record()
  live behind_the_scenes = await Server.totals.behind_the_scenes()
  live waiting = await Server.waiting.lists(@received_page, @posted_page)
  live feed = await Server.reading.feed(@search, @before)

  <main class="flow">
    <header>
      <hgroup>
        <h1>{translate("Commendations")}</h1>
        <p>{translate("Each is worth 100 points, which can be passed to whoever helped.")}</p>
      </hgroup>
      if @me.is_head {
        <a class="button primary" href="/commend">
          <Icon name={icons.stamp}/>
          {translate("Commend someone")}
        </a>
      }
    </header>
    if @waiting.received.total + @waiting.posted.total > 0 {
      <div class="columns">
        <WaitingList
          title={translate("Waiting for you")}
          hint={translate("Pass some points to whoever helped, or choose to keep them.")}
          page={@waiting.received}
          on.turn={@received_page = value}
        />
        <WaitingList
          title={translate("Posted by you, and waiting")}
          hint={translate("Nothing has been passed on from these yet.")}
          page={@waiting.posted}
          names_recipients={true}
          on.turn={@posted_page = value}
        />
      </div>
    }
    <div class="parts">
      <div class="stack">
        <input
          type="search"
          maxlength="600"
          aria-label={translate("Search")}
          placeholder={translate("Search by name, department or words")}
          value={edit @search}
          on.input={@before = none}
        />
        for commendation in @feed.commendations {
          <CommendationCard commendation={commendation} reader_id={@me.id}/>
        }
        if @feed.is_past_end {
          <p class="empty">{translate("There are no older commendations.")}</p>
        } else if @feed.commendations.is_empty() {
          <EmptyFeed is_search={not @search.is_empty()} is_head={@me.is_head}/>
        }
        <nav class="row">
          if @before is not none { <a href="/?search={@search}">{translate("Newest")}</a> }
          if @feed.next is some(next) {
            <a class="button end" href="/?search={@search}&before={next}">{translate("Older")}</a>
          }
        </nav>
      </div>
      <aside class="stack">
        <OwnPoints record={@record}/>
        <BehindTheScenes standings={@behind_the_scenes}/>
      </aside>
    </div>
  </main>
}

view EmptyFeed(is_search: Bool, is_head: Bool) {
  <p class="empty">
    if is_search {
      {translate("No commendation matches that.")}
    } else {
      {translate("Nobody has been commended yet. A department head posts the first one.")}
      if is_head {
        " " <a href="/people">{translate("Invite your colleagues")}</a>
      }
    }
  </p>
}
