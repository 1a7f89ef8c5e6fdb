// The recipient passes 30 and then 20, and the first helper passes 10 and 5.
const sample: List<Node> = [
  Node { giver: none, received: 100 },
  Node { giver: 0, received: 30 },
  Node { giver: 0, received: 20 },
  Node { giver: 1, received: 10 },
  Node { giver: 1, received: 5 },
]

test "on a wide screen, a card is in the column after its giver's, amid its own branches" {
  cards = Layout(sample, :across).cards
  expect cards.map(card => card.x) == [112.0, 364.0, 364.0, 616.0, 616.0]
  expect cards.map(card => card.middle()) == [96.0, 64.0, 160.0, 32.0, 96.0]
}

test "on a phone, a card's branches follow it, before its next sibling" {
  cards = Layout(sample, :down).cards
  expect cards.map(card => card.x) == [44.0, 88.0, 88.0, 132.0, 132.0]
  expect cards.map(card => card.middle()) == [96.0, 160.0, 352.0, 224.0, 288.0]
}

test "a tree grows down on a phone, or when it has too many generations to read across" {
  expect best_direction(sample, 390) == :down and best_direction(sample, 700) == :across
  four = sample + [Node { giver: 4, received: 2 }]
  expect best_direction(four, 700) == :down and best_direction(four, 1280) == :across
  expect best_direction(four + [Node { giver: 5, received: 1 }], 1280) == :down
}

test "a ribbon is as thick as its points, and leaves beside its siblings" {
  ribbons = Layout(sample, :across).ribbons
  expect ribbons.map(it => it.thickness.to_fixed(1)) == ["36.0", "10.8", "7.2", "3.6", "1.8"]
  expect ribbons.map(it => it.from.y.to_fixed(1)) == ["96.0", "92.4", "101.4", "63.1", "65.8"]
}

test "in any tree, the cards are in the picture and apart, and are joined to their givers'" (
  choices: List<u8>,
  direction: Direction,
) {
  // Each helper gets one point, so there can be up to a hundred of them.
  var nodes: List<Node> = [Node { giver: none, received: 100 }]
  for choice in choices[..min(choices.size, 100)] {
    nodes.push(Node { giver: Int(choice) % nodes.size, received: 1 })
  }

  Layout { width, height, cards, ribbons, .. } = Layout(nodes, direction)

  for at, card in cards {
    expect 0.0 <= card.y and card.y + card_height <= height and card.x + card.width <= width
    expect ribbons[at].to == Point { x: card.x, y: card.middle() }
    if nodes[at].giver is some(giver) { expect is_on(cards[giver], ribbons[at].from) }
    for other in cards[..at] {
      expect (card.y - other.y).abs() > card_height or (card.x - other.x).abs() > card.width
    }
  }
}

fn is_on(card: Card, point: Point) -> Bool {
  card.x <= point.x <= card.x + card.width and card.y <= point.y <= card.y + card_height
}
