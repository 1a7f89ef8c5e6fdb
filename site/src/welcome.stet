// What a visitor sees. It explains the idea with a made-up example, beside the form to sign in.
import messages { translate }
import ../../src/directory { Colleague }
import ../../src/reading { Branch }
import ./diagram { Diagram }
import ./layout { Brand, LanguageLink }
import ./sign_in { SignInForm }

pub view Welcome() {
  <main>
    <header class="row"><Brand/><LanguageLink/></header>
    <hgroup>
      <h1>{translate("No deal is closed alone.")}</h1>
      <p>
        {translate(
          "When you're commended, hand some of the credit to the people who prepared the papers. They can pass it further."
        )}
      </p>
    </hgroup>
    <SignInForm/>
    <figure>
      <Diagram head={someone(translate("Akira Mori"), "")} branches={example()}/>
      <figcaption class="muted">
        {translate("A made-up example. The points that people keep always add up to 100.")}
      </figcaption>
    </figure>
  </main>
}

fn example() -> List<Branch> {
  [
    branch(someone(translate("Kenji Sato"), translate("Steel Sales")), none, 100, 45),
    branch(someone(translate("Haruka Ito"), translate("Shipping Documents")), 0, 35, 20),
    branch(someone(translate("Naoko Abe"), translate("Trade Finance")), 0, 20, 20),
    branch(someone(translate("Daichi Ono"), translate("Customs Desk")), 1, 15, 15),
  ]
}

fn someone(name: Str, department: Str) -> Colleague {
  Colleague { id: name, name, department, has_left: false }
}

fn branch(person: Colleague, giver: Size?, received: Int, held: Int) -> Branch {
  Branch { person, giver, received, held, note: "Thank you.", given_at: Moment.epoch() }
}
