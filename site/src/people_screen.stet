// The list of accounts, for heads and admins. Anyone else gets the error page.
import fields
import icons { Icon }
import messages { translate }
import extra/data_table { Column, DataTable, FilterOption, Query }
import widgets/dialog
import widgets/menus
import widgets/toasts
import ../../share/names { for_table_search, SearchTerms }
import ../../src/account
import ../../src/people { Account }
import ../../src/roles { Role }
import ./layout { Shell }
import ./people_forms { AddressDialog, InviteDialog, ProfileDialog, role_text }

table Say                 | text: Literal? {
  actions_for(name: Text) | `Actions for {name}`
  has_left(name: Text)    | `Has {name} left the company?`
  make(role: Text)        | `Change role to: {role}`
}

Say is translated

// The columns list `terms` in `also_shows`, so that the search looks there too.
data Row { person: Account, terms: SearchTerms }

Row is fields.Fields

fn Row.new(person: Account) -> Row {
  Row { person, terms: SearchTerms(person.profile.name, person.profile.department) }
}

view PeopleScreen() at "/people" in Shell {
  live everyone = await Server.people.list()
  live me = await Server.account.me()
  live rows = @everyone.map(person => Row(person))
  var query = Query {}
  live table = data_table.table(
    @rows,
    row => row.person.id,
    columns(),
    @query,
    default_sort: "person.profile.name",
    on.query: @query = Query { ..value, search: for_table_search(value.search) },
  )
  var is_inviting = false
  var editing_id: Text? = none
  var readdressing_id: Text? = none

  <title>{translate("People")}</title>
  <main class="flow">
    <header>
      <hgroup>
        <h1>{translate("People")}</h1>
        <p>
          {translate("Invite the clerks too. Someone can be thanked as soon as they're invited.")}
        </p>
      </hgroup>
      <button class="primary" on.click={@is_inviting = true}>
        <Icon name={icons.user_plus}/>
        {translate("Invite someone")}
      </button>
    </header>
    <DataTable table={@table} label={translate("People")}>
      view cell(row, field) {
        person = row.person
        match field {
          "person.profile.name" => <a class="person" href="/colleagues/{person.id}">
            {person.profile.name}
          </a>
          "person.role" => "{role_text(person.role)}"
          "status" => <Status person={person}/>
          "actions" => <Actions
            person={person}
            is_admin={@me.is_admin}
            on.edit={@editing_id = person.id}
            on.readdress={@readdressing_id = person.id}
          />
          else => "{@table.cell_text(row, field)}"
        }
      }
    </DataTable>
    if @is_inviting {
      <InviteDialog is_admin={@me.is_admin} on.close={@is_inviting = false}/>
    }
    if @everyone.first_where(it => @editing_id == it.id) is some(person) {
      <ProfileDialog
        key={person.id}
        id={person.id}
        profile={person.profile}
        is_admin={@me.is_admin}
        on.close={@editing_id = none}
      />
    }
    if @everyone.first_where(it => @readdressing_id == it.id) is some(person) {
      <AddressDialog key={person.id} person={person} on.close={@readdressing_id = none}/>
    }
  </main>
}

fn columns() -> List<Column> {
  roles = Role.all.map(role => FilterOption { value: role.name, label: role_text(role) })
  [
    data_table.column("person.profile.name", translate("Name"), also_shows: ["terms.name"]),
    data_table.column(
      "person.profile.department",
      translate("Department"),
      filter: true,
      also_shows: ["terms.department"],
    ),
    data_table.column("person.email", translate("Email")),
    data_table.column("person.role", translate("Role"), options: roles),
    data_table.column("status", translate("Status"), has_data: false),
    data_table.actions_column(translate("Actions")),
  ]
}

view Status(person: Account) {
  if person.is_disabled {
    <span class="status">{translate("Has left")}</span>
  } else if person.is_invited {
    <span class="status warning">{translate("Invited")}</span>
  } else {
    <span class="status success">{translate("Active")}</span>
  }
}

view Actions(person: Account, is_admin: Bool, on.edit, on.readdress) {
  <menus.Menu class="ghost icon" aria-label={say(:actions_for(person.email))}>
    view label() { <Icon name={icons.ellipsis}/> }
    <menus.MenuItem on.click={on.edit()}>{translate("Edit details")}</menus.MenuItem>
    if is_admin and person.is_invited and not person.is_disabled {
      <menus.MenuItem on.click={on.readdress()}>{translate("Correct the address")}</menus.MenuItem>
    }
    if person.may_change { <AccountActions person={person} is_admin={is_admin}/> }
  </menus.Menu>
}

view AccountActions(person: Account, is_admin: Bool) {
  for role in Role.all if is_admin and role != person.role {
    <menus.MenuItem on.click={await Server.people.set_role(person.id, role)}>
      {say(:make(role_text(role)))}
    </menus.MenuItem>
  }
  if person.is_invited and not person.is_disabled {
    <menus.MenuItem on.click={await invite_again(person)}>
      {translate("Send the invitation again")}
    </menus.MenuItem>
    <menus.MenuItem on.click={await Server.people.withdraw(person.id)}>
      {translate("Delete the invitation")}
    </menus.MenuItem>
  }
  if person.is_disabled {
    <menus.MenuItem on.click={await Server.people.set_disabled(person.id, false)}>
      {translate("Let them back in")}
    </menus.MenuItem>
  } else {
    <menus.MenuItem on.click={await mark_as_left(person)}>
      {translate("Mark as having left")}
    </menus.MenuItem>
  }
}

fn invite_again(person: Account) {
  await Server.people.invite_again(person.id)
  toasts.show(translate("The invitation is on its way."), kind: :success)
}

fn mark_as_left(person: Account) {
  is_sure = await dialog.confirm(
    say(:has_left(person.profile.name)),
    detail: translate(
      "They'll be signed out and get no more points, but keep those that they have."
    ),
    accept: translate("They've left"),
    is_destructive: true,
  )
  if is_sure { await Server.people.set_disabled(person.id, true) }
}
