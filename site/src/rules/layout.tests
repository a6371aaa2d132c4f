import ./format { Format, PlayerCount }

test "lines lead from a bye and a semi-final to the final" {
  links = Layout(Draw(3, Format {})).links.map(link => (link.from.spot, link.to.spot))
  expect links == [(:bye(:player(0)), :pairing(1)), (:pairing(0), :pairing(1))]
}

test "every knockout match and bye has a card, and none overlap" (
  players: PlayerCount,
  format: Format,
) {
  draw = Draw(players, Format { ..format, groups: 0 })
  cards = Layout(draw).cards
  expect cards.size == draw.matches.size + draw.byes().size + draw.later_byes().size
  for at, card in cards {
    expect cards[..at].all(other => other.x != card.x or (other.y - card.y).abs() > card_height)
  }
}
