// Draws a commendation as a tree, whose ribbons are as thick as the points that they carry.
import messages { translate }
import unicode
import ../../src/directory { Colleague }
import ../../src/reading { Branch }
import ./tree_layout { card_height, Card, Direction, Layout, Node, Point, Ribbon, seal_radius }

table Say | text: Literal? {
  gave(giver: Text, person: Text, received: Int, held: Int) | `{giver} gave {person} {received}, who kept {held}.`
}

Say is translated

var window_width = Window.size().0

task follow_window {
  loop {
    await Window.wait_for(["resize"])
    @window_width = Window.size().0
  }
}

// The branches from `first_draft` on are passes that haven't been sent yet.
pub view Diagram(head: Colleague, branches: List<Branch>, first_draft: Size? = none) {
  live sent = first_draft else branches.size
  live nodes = branches.map(branch => Node { giver: branch.giver, received: branch.received })
  live direction = tree_layout.best_direction(@nodes, @window_width)
  live layout = Layout(@nodes, @direction)

  <svg
    class="diagram"
    viewBox="0 0 {@layout.width} {@layout.height}"
    width={@layout.width}
    role="img"
    aria-label={describe(head, branches)}
  >
    for at, ribbon in @layout.ribbons key at {
      <path
        class="ribbon"
        class.helper={at > 0}
        class.draft={at >= @sent}
        d={path_of(ribbon, @direction)}
        stroke-width={ribbon.thickness}
      />
    }
    <Seal head={head} at={@layout.seal}/>
    for at, branch in branches key at {
      card = @layout.cards[at]
      <text class="points" x={card.x - 6.0} y={card.middle()}>"{branch.received}"</text>
      <Holder branch={branch} card={card} is_draft={at >= @sent}/>
    }
  </svg>
}

view Holder(branch: Branch, card: Card, is_draft: Bool) {
  <foreignObject x={card.x} y={card.y} width={card.width} height={card_height}>
    <div class="holder" class.helper={branch.giver is not none} class.draft={is_draft}>
      <span class="name" title={branch.person.name}>{branch.person.name}</span>
      <span class="held">"{branch.held}"</span>
      <span class="department">{branch.person.department}</span>
      <span class="unit">{translate("kept")}</span>
    </div>
  </foreignObject>
}

// The head is drawn as the seal that they'd stamp on a paper commendation.
view Seal(head: Colleague, at: Point) {
  <g class="seal" transform="translate({at.x} {at.y}) rotate(-8)">
    <title>{head.name}</title>
    <circle r={seal_radius}/>
    <circle r={seal_radius - 4.0}/>
    <text>{seal_letters(head.name)}</text>
  </g>
}

// A name in kanji gives its first two characters, which are usually the family name. Any other
// gives its initials.
fn seal_letters(name: Str) -> Text {
  words = unicode.nfkc(name).split(' ').list().map(word => Text(word)).filter(word => word != "")
  first = words.first() else return ""
  if first.chars.any(letter => unicode.char_width(letter) == 2) { return first_letters(first, 2) }
  unicode.upper(first_letters(words.map(word => first_letters(word, 1)).join(""), 2))
}

fn first_letters(text: Str, count: Int) -> Text {
  var letters = ""
  for letter in text.chars {
    if letters.char_count() < count { letters.push_char(letter) }
  }

  letters
}

expect seal_letters("Akira de Mori") == "AD"
expect seal_letters("森田\u{3000}明") == "森田" and seal_letters(" 森 明") == "森"

fn path_of(ribbon: Ribbon, growth: Direction) -> Text {
  Ribbon { from, to, .. } = ribbon
  middle = (from.x + to.x) / 2.0
  match growth {
    :across => "M{from.x} {from.y} C{middle} {from.y} {middle} {to.y} {to.x} {to.y}"
    :down => "M{from.x} {from.y} V{to.y - 16.0} q0 16 16 16 H{to.x}"
  }
}

// Says what's drawn, for a screen reader.
fn describe(head: Colleague, branches: [Branch]) -> Text {
  sentences = branches.map(branch => {
    say(
      :gave(giver_of(branch, head, branches).name, branch.person.name, branch.received, branch.held)
    )
  })

  sentences.join(" ")
}

pub fn giver_of(branch: Branch, head: Colleague, branches: [Branch]) -> Colleague {
  if branch.giver is some(giver) { branches[giver].person } else { head }
}
