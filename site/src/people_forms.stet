// The forms for inviting someone, and for correcting a name, a department or an address.
import editing { Draft }
import messages { translate }
import widgets/dialog
import widgets/toasts
import ../../src/directory { Profile }
import ../../src/people { Account, Address }
import ../../src/roles { Role }
import ./form_parts { Field, SaveOrCancel }

pub fn role_text(role: Role) -> Text {
  match role {
    :member => translate("Colleague")
    :head => translate("Department head")
    :admin => translate("Administrator")
  }
}

pub view InviteDialog(is_admin: Bool, on.close) {
  <dialog.AlertDialog aria-label={translate("Invite someone")} on.close={on.close()}>
    <form
      on.submit={
        await Server.people.invite(form)
        toasts.show(translate("The invitation is on its way."), kind: :success)
        on.close()
      }
    >
      <h2>{translate("Invite someone")}</h2>
      <Field label={translate("Their name")} name="name" required autocomplete="off"/>
      <Field
        label={translate("Their department")}
        name="department"
        list="departments"
        autocomplete="off"
      />
      <Departments/>
      <Field
        label={translate("Their email")}
        name="email"
        type="email"
        required
        autocomplete="off"
      />
      <label>
        {translate("Their role")}
        <select name="role">
          for role in Role.all if is_admin or role is :member {
            <option value={role}>{role_text(role)}</option>
          }
        </select>
      </label>
      if is_admin {
        <p class="muted">
          {translate("An administrator can demote or shut out any other, including you.")}
        </p>
      }
      <footer>
        <button type="button" on.click={on.close()}>{translate("Cancel")}</button>
        <button class="primary">{translate("Invite")}</button>
      </footer>
    </form>
  </dialog.AlertDialog>
}

pub view ProfileDialog(id: Text, profile: Profile, is_admin: Bool, on.close) {
  var draft = Draft.of(profile)

  <dialog.AlertDialog aria-label={translate("Edit details")} on.close={on.close()}>
    <form
      edits={edit @draft}
      key={id}
      on.submit={
        await Server.directory.correct(id, form)
        on.close()
      }
    >
      <h2>{translate("Edit details")}</h2>
      <Field label={translate("Name")} value={edit @draft.name} autocomplete="off"/>
      <Field
        label={translate("Department")}
        value={edit @draft.department}
        list="departments"
        autocomplete="off"
      />
      <Departments/>
      if not is_admin {
        <p class="muted">
          {translate("Once someone is in a diagram, ask an administrator to change their name.")}
        </p>
      }
      <SaveOrCancel on.cancel={on.close()}/>
    </form>
  </dialog.AlertDialog>
}

pub view AddressDialog(person: Account, on.close) {
  var draft = Draft.of(Address { email: person.email })

  <dialog.AlertDialog aria-label={translate("Correct the address")} on.close={on.close()}>
    <form
      edits={edit @draft}
      key={person.id}
      on.submit={
        await Server.people.correct_address(person.id, form)
        toasts.show(translate("The invitation is on its way."), kind: :success)
        on.close()
      }
    >
      <hgroup><h2>{translate("Correct the address")}</h2><p>{person.profile.name}</p></hgroup>
      <Field
        label={translate("Their email")}
        value={edit @draft.email}
        type="email"
        required
        autocomplete="off"
      />
      <p class="muted">
        {translate(
          "An invitation will go to the new address, and links to the old one will stop working. They keep their points."
        )}
      </p>
      <SaveOrCancel on.cancel={on.close()}/>
    </form>
  </dialog.AlertDialog>
}

// Suggests the departments that there are, so that each is always spelled the same way.
view Departments() {
  live colleagues = Server.directory.list()
  live names = Set.of((@colleagues else []).map(person => person.department)).into_list().sorted()

  <datalist id="departments">
    for name in @names if not name.is_empty() { <option value={name}></option> }
  </datalist>
}
