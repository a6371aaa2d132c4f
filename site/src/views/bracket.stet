// The knockout, drawn as a bracket with a time, a screen and any score on each match.
import browser
import unicode
import extra/zoomable { Zoom, Zoomable }
import ../rules/layout { Card, Layout, Link, card_height, card_width, gutter }
import ../rules/matches { Seat }
import ../state/choices
import ../state/playback
import ../state/scoring
import ../wording/words
import ./colors { color_of }

const bye_height = 30
const letter_width = 9

// These are shares of the bracket's full size.
const too_small = 0.75
const readable = 0.9

// A frame of its own height has this much room above and below, for the zoom buttons.
const button_room = 44.0

pub view Bracket() {
  live drawing = Layout(choices.planned.timetable.draw)
  (width, height) = (@drawing.width, @drawing.height)

  <Frame width={width} height={height} key={(width, height)}>
    <svg viewBox="0 0 {width} {height}">
      for at, link in @drawing.links key at { <Line link={link}/> }
      for at, card in @drawing.cards key at {
        is_first = at == 0 or @drawing.cards[at - 1].round != card.round
        <SpotCard card={card} has_heading={is_first}/>
      }
    </svg>
  </Frame>
}

// If a phone would make the bracket too small to read, it opens enlarged, at its first match.
view Frame(width: Int, height: Int, children: view()) {
  var zoom = Zoom()

  // The share of its full size at which all of it shows. It's only measured on a phone.
  var whole_size = 1.0

  // Some of the window is left, to scroll the page by.
  var tallest = 0.0
  live is_enlarged = @whole_size < too_small
  live frame_height = min(F64(height) * readable + 2.0 * button_room, @tallest)

  fn opening_zoom() -> Zoom {
    if not @is_enlarged { return Zoom() }
    scale = readable / @whole_size
    Zoom(scale, 0.5 / scale, 0.5 * min(@frame_height / (F64(height) * readable), 1.0))
  }

  fn follow_window(element: HTMLElement) {
    loop {
      is_phone = Window.matches_media("(width < 52rem)")
      size = if is_phone { element.get_bounding_client_rect().width / F64(width) } else { 1.0 }

      // A phone's window also resizes as it scrolls, which mustn't undo anyone's zooming.
      if size != @whole_size {
        (@whole_size, @tallest) = (size, F64(Window.size().1) * 0.75)
        @zoom = opening_zoom()
      }

      await Window.wait_for(["resize"])
    }
  }

  <div
    class="bracket"
    class.enlarged={@is_enlarged}
    class.sideways={@is_enlarged and F64(height) * @whole_size * @zoom.scale <= @frame_height}
    style.flex-basis="{width}px"
    style.max-width="{width * 9 / 8}px"
    style.--frame-height="{@frame_height}px"
    on.mount={await follow_window(element)}
  >
    <Zoomable label="Knockout bracket" zoom={edit @zoom}>children()</Zoomable>
  </div>
}

view Line(link: Link) {
  (from, to) = (link.from, link.to)

  <path class="onward" d="M{from.x + card_width} {from.y} H{to.x - gutter / 2} V{to.y} H{to.x}"/>
}

view SpotCard(card: Card, has_heading: Bool) {
  draw = choices.planned.timetable.draw
  height = if card.spot is :bye(_) { bye_height } else { card_height }

  <g transform="translate({card.x} {card.y - height / 2})">
    if has_heading {
      <text class="round" x="2" y="-9">{words.round_name(draw, card.round)}</text>
    }
    if card.spot is :pairing(id) {
      <MatchCard id={id}/>
    } else if card.spot is :bye(seat) {
      name = words.occupant_name(scoring.so_far, choices.shown_names, seat)
      <g class="bye">
        <rect width={card_width} height={bye_height} rx="7"/>
        <SeatName name={name} y={20} room={card_width - 44}/>
        <text class="pass" x={card_width - 9} y="19" text-anchor="end">"BYE"</text>
      </g>
    }
  </g>
}

view MatchCard(id: Size) {
  progress = scoring.so_far
  (drawn, slot) = (progress.sheet.draw.matches[id], progress.slots[id])

  <g class="match-card" class.on={playback.is_on(id)} class.over={playback.is_over(id)}>
    <rect class="body" width={card_width} height={card_height} rx="7"/>
    <path d="M0 21 V7 q0 -7 7 -7 H{card_width - 7} q7 0 7 7 V21 Z" fill={color_of(drawn.stage)}/>
    <text class="when" x="9" y="15">{words.number_and_time(progress, id)}</text>
    <text class="where" x={card_width - 9} y="15" text-anchor="end">
      "Screen {slot.screen + 1}"
    </text>
    if progress.sheet.is_needed(id) {
      <Side id={id} seat={drawn.home} y={41}/>
      <Side id={id} seat={drawn.away} y={62}/>
    } else {
      <text class="unneeded" x="9" y="51">{words.not_needed}</text>
    }
  </g>
}

view Side(id: Size, seat: Seat, y: Int) {
  progress = scoring.so_far
  name = words.occupant_name(progress, choices.shown_names, seat)

  if progress.sheet.scores[id] is some(score) and progress.sheet.occupant(seat) is some(player) {
    <g class.won={score.winner == player}>
      <SeatName name={name} y={y} room={card_width - 44}/>
      <text x={card_width - 9} y={y} text-anchor="end">"{score.games_of(player)}"</text>
    </g>
  } else {
    <SeatName name={name} y={y} room={card_width - 18}/>
  }
}

// A long name is set smaller and never cut, since its last letter may be all that sets it apart.
view SeatName(name: Str, y: Int, room: Int) {
  percent = 100 * room / max(room, unicode.display_width(name) * letter_width)

  <text class="seat" x="9" y={y} style.--size="{percent}">{name}</text>
}
