// Where the cards and lines of the knockout bracket go, in pixels.
import ./draw { Draw }
import ./knockout { Spot, winner_of }
import ./matches { Seat, Stage }

pub const card_width = 168
pub const card_height = 72
pub const gutter = 36
const row_height = 84
const heading_height = 26
const margin = 4

// `x` is the card's left edge, and `y` is its middle.
pub data Card { spot: Spot, round: Size, x: Int, y: Int }

// The way that a winner goes, from one card to the next.
pub data Link { from: Card, to: Card }

pub data Layout { cards: List<Card>, links: List<Link>, width: Int, height: Int }

// A round's cards are spread evenly down a strip.
data Strip { column: Int, top: Int, height: Int }

pub fn Layout.new(draw: Draw) -> Layout {
  var cards = List<Card>()
  for index, round in draw.rounds {
    strip = strip_for(draw, index)
    x = margin + strip.column * (card_width + gutter)
    for row, spot in round.spots {
      y = strip.top + strip.height * (2 * row + 1) / (2 * round.spots.size)
      if spot != :empty { cards.push(Card { spot, round: index, x, y }) }
    }
  }

  links = cards.flat_map(card => links_to(card, cards, draw))
  width = (cards.map(card => card.x).max() else 0) + card_width + margin
  height = (cards.map(card => card.y).max() else 0) + card_height / 2 + margin
  Layout { cards, links, width, height }
}

// The losers' bracket goes under the winners', and the final to the right of both. A playoff or a
// decider goes under the final.
fn strip_for(draw: Draw, index: Size) -> Strip {
  stage = draw.rounds[index].stage
  column = draw.rounds[..index].count(round => round.stage == stage)
  (upper_columns, upper) = extent(draw, :knockout)
  (lower_columns, lower) = extent(draw, :second_chance)
  final = Strip { column: max(upper_columns, lower_columns), top: heading_height, height: upper }
  match stage {
    :knockout => Strip { ..final, column }
    :second_chance => Strip { column, top: upper + 2 * heading_height + gutter / 2, height: lower }
    :third_place | :decider => Strip { ..final, top: final.top + row_height + heading_height }
    else => final
  }
}

// Returns how many rounds a stage has, and how tall the first of them is.
fn extent(draw: Draw, stage: Stage) -> (Int, Int) {
  rounds = draw.rounds.filter(round => round.stage == stage)
  (rounds.size, (rounds.first()?.spots.size else 1) * row_height)
}

// A bye passes its seat on, so a seat's line starts at the last card to give that seat.
fn links_to(to: Card, cards: [Card], draw: Draw) -> List<Link> {
  seats_on(to.spot, draw).filter_map(seat => {
    from = try cards.last_where(card => card.x < to.x and winner_of(card.spot) == seat)
    some(Link { from, to })
  })
}

fn seats_on(spot: Spot, draw: Draw) -> List<Seat> {
  match spot {
    :pairing(id) => [draw.matches[id].home, draw.matches[id].away]
    :bye(seat) => [seat]
    :empty => []
  }
}
