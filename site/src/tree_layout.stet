// Works out where the parts of a diagram go. All lengths are in the units of its SVG.

// `giver` is the position of an earlier node, and is none for the first.
pub data Node { giver: Size?, received: Int }

// A tree grows to the right if there's room. Otherwise it grows down, like an outline.
pub type Direction = across | down

pub data Point { x: F64, y: F64 }
pub data Card { x: F64, y: F64, width: F64 }

// A ribbon ends at the middle of a card's left edge, and is as thick as the points that it carries.
pub data Ribbon { from: Point, to: Point, thickness: F64 }

// There's a card and a ribbon for each node. The first ribbon comes from the head's seal.
pub data Layout { width: F64, height: F64, seal: Point, cards: List<Card>, ribbons: List<Ribbon> }

pub const card_height = 52.0
pub const seal_radius = 25.0
const card_width = 196.0
const row_height = 64.0
const first_column = 112.0
const column_width = 252.0
const indent = 44.0
const phone_width = 320.0

pub fn Layout.new(nodes: [Node], direction: Direction) -> Layout {
  require nodes.size > 0

  match direction {
    :across => across(nodes)
    :down => down(nodes)
  }
}

// A tree is shrunk to fit, so one with more columns than these would be too small to read.
pub fn best_direction(nodes: [Node], window_width: Int) -> Direction {
  most_columns = if window_width < 640 { 0 } else if window_width < 800 { 3 } else { 4 }
  if find_spots(nodes, own_rows: 0).all(spot => spot.depth < most_columns) {
    :across
  } else {
    :down
  }
}

pub fn Card.middle(self) -> F64 { @y + card_height / 2.0 }

// Each card is level with the middle of the cards that branch from it.
fn across(nodes: [Node]) -> Layout {
  spots = find_spots(nodes, own_rows: 0)
  cards = spots.map(spot => Card {
    x: first_column + F64(spot.depth) * column_width,
    y: (F64(spot.first_row) + F64(spot.rows) / 2.0) * row_height - card_height / 2.0,
    width: card_width,
  })

  seal = Point { x: seal_radius + 2.0, y: cards[0].middle() }
  ribbons = List.filled_by(nodes.size, at => Ribbon {
    from: match nodes[at].giver {
      some(giver) => Point {
        x: cards[giver].x + card_width,
        y: cards[giver].middle() + offset_among_siblings(nodes, at) * 0.36,
      }
      none => seal
    },
    to: Point { x: cards[at].x, y: cards[at].middle() },
    thickness: max(1.5, F64(nodes[at].received) * 0.36),
  })

  width = cards.map(card => card.x + card.width).max() else panic("there's a first card")
  Layout { width: width + 2.0, height: F64(spots[0].rows) * row_height, seal, cards, ribbons }
}

// How many points from the middle of the giver's card this ribbon leaves, so that theirs lie side
// by side.
fn offset_among_siblings(nodes: [Node], at: Size) -> F64 {
  giver = nodes[at].giver
  above = nodes[..at].filter(node => node.giver == giver).sum(node => node.received)
  all = nodes.filter(node => node.giver == giver).sum(node => node.received)
  F64(above) + F64(nodes[at].received) / 2.0 - F64(all) / 2.0
}

// The seal has the top row, and each card has a row of its own.
fn down(nodes: [Node]) -> Layout {
  spots = find_spots(nodes, own_rows: 1)
  deepest = spots.map(spot => spot.depth).max() else 0
  width = max(phone_width, F64(deepest + 1) * indent + card_width - 20.0)
  cards = spots.map(spot => {
    x = F64(spot.depth + 1) * indent
    Card { x, y: F64(spot.first_row + 1) * row_height + 6.0, width: width - x - 2.0 }
  })

  seal = Point { x: seal_radius + 2.0, y: row_height / 2.0 }
  ribbons = List.filled_by(nodes.size, at => Ribbon {
    from: match nodes[at].giver {
      some(giver) => Point { x: cards[giver].x + 16.0, y: cards[giver].middle() }
      none => Point { x: 16.0, y: seal.y }
    },
    to: Point { x: cards[at].x, y: cards[at].middle() },
    thickness: max(1.5, F64(nodes[at].received) * 0.18),
  })

  Layout { width, height: F64(spots[0].rows + 1) * row_height, seal, cards, ribbons }
}

// The rows that a node and all that branches from it take up.
data Spot { depth: Int = 0, first_row: Int = 0, rows: Int }

// `own_rows` is how many rows a node keeps to itself, above its branches.
fn find_spots(nodes: [Node], own_rows: Int) -> List<Spot> {
  // A node comes after its giver, so going backwards sizes each branch before the one it's on.
  var spots = List.filled(nodes.size, Spot { rows: own_rows })
  for at, node in reverse nodes {
    spots[at].rows = max(1, spots[at].rows)
    if node.giver is some(giver) { spots[giver].rows += spots[at].rows }
  }

  var rows_used = List.filled(nodes.size, own_rows)
  for at, node in nodes {
    giver = node.giver else continue
    spots[at].depth = spots[giver].depth + 1
    spots[at].first_row = spots[giver].first_row + rows_used[giver]
    rows_used[giver] += spots[at].rows
  }

  spots
}
