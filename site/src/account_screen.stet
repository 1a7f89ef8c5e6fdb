// A user's own details and password.
import avatar { Avatar }
import messages { translate }
import ../../src/account
import ../../src/directory { Profile }
import ./form_parts { Field }
import ./layout { Shell }
import ./people_forms { ProfileDialog }

view AccountScreen() at "/account" in Shell {
  live me = await Server.account.me()
  var is_editing = false

  <title>{translate("Settings")}</title>
  <main class="flow narrow">
    <h1>{translate("Settings")}</h1>
    <div class="card row">
      <Avatar name={@me.profile.name} aria-hidden="true"/>
      <hgroup><h2>{@me.profile.name}</h2><p>{@me.profile.department}</p></hgroup>
      if @me.is_head {
        <button class="end" on.click={@is_editing = true}>{translate("Edit details")}</button>
      }
    </div>
    if not @me.is_head {
      <p class="muted">
        {translate(
          "To change your name or department, ask a department head. Once you're in a diagram, ask an administrator to change your name."
        )}
      </p>
    }
    <PasswordForm/>
    if @is_editing {
      <ProfileDialog
        key={@me.id}
        id={@me.id}
        profile={@me.profile}
        is_admin={@me.is_admin}
        on.close={@is_editing = false}
      />
    }
  </main>
}

view PasswordForm() {
  var is_changed = false

  <form
    class="card"
    on.submit={
      @is_changed = false
      await Server.account.change_password(form)
      form.reset()
      @is_changed = true
    }
  >
    <Field
      label={translate("Current password")}
      name="old_password"
      type="password"
      required
      autocomplete="current-password"
    />
    <Field
      label={translate("New password")}
      name="new_password"
      type="password"
      required
      autocomplete="new-password"
    />
    <button class="primary">{translate("Change password")}</button>
    <p role="status">
      if @is_changed { {translate("Your password has been changed.")} }
    </p>
  </form>
}
