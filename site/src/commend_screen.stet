// Where a department head writes a commendation.
import messages { translate }
import router
import ../../src/commendations
import ./form_parts { Field }
import ./layout { Shell }
import ./recipient_picker { RecipientPicker }

view CommendScreen() at "/commend" in Shell {
  live people = await Server.commendations.possible_recipients()

  <title>{translate("Commend someone")}</title>
  <main class="flow narrow">
    <hgroup>
      <h1>{translate("Commend someone")}</h1>
      <p>{translate("They get 100 points, and can pass some to the people who helped them.")}</p>
    </hgroup>
    // allow(unchecked-edit): It only adds a commendation, and its fields start out blank.
    <form
      class="card"
      on.submit={
        id = await Server.commendations.post(form)
        router.replace("/commendations/{id}")
      }
    >
      <RecipientPicker people={@people}/>
      <Field
        label={translate("What it's for")}
        name="title"
        placeholder={translate("First coffee contract in Colombia")}
        required
        autocomplete="off"
      />
      <div>
        <label>
          {translate("Your words to them")} <textarea name="note" rows="4" required></textarea>
        </label>
      </div>
      <p class="muted">{translate("Everyone in the company will see this.")}</p>
      <footer>
        <button type="button" on.click={router.push("/")}>{translate("Cancel")}</button>
        <button class="primary">{translate("Post commendation")}</button>
      </footer>
    </form>
  </main>
}
