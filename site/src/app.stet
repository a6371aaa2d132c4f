import icons { Icon }
import site
import widgets/dialog
import widgets/tabs
import widgets/toasts
import widgets/tooltips
import ./rules/format { Format }
import ./rules/suggestions
import ./state/choices
import ./state/current
import ./state/scoring
import ./views/alternatives { Alternatives }
import ./views/bracket { Bracket }
import ./views/controls { EveningControls, FormatControls }
import ./views/group_grids { GroupGrids }
import ./views/nights { Nights }
import ./views/order_of_play { OrderOfPlay }
import ./views/players { Players }
import ./views/scores { Scores }
import ./views/screens { Screens }
import ./views/sharing { Sharing }
import ./views/verdict { Figures, SoFar, Verdict }

const config = site.Config { base: "./" }

table Part     | label: Str {
  overview     | "Bracket and clock"
  scores       | "Scores"
  order        | "Order of play"
  alternatives | "Formats that fit"
}

var open_part = Part.overview

fn try_format(format: Format) {
  picked = suggestions.pick(choices.players, format, choices.wanted_format.has_third_place)
  if not await choices.ask_to_change_format(it => it = picked) { return }
  @open_part = :overview
  Window.scroll_into_view("parts")
}

view Page() {
  <div class="page">
    <Masthead/>
    if current.is_unreadable { <UnreadableNotice/> }
    <Controls/>
    <main>
      <Verdict/>
      <Figures/>
      if scoring.has_scores { <SoFar/> }
      <Parts/>
    </main>
    <dialog.ConfirmDialog/>
    <tooltips.Tooltips/>
    <toasts.ToastList/>
  </div>
}

view Masthead() {
  <header class="masthead">
    <span class="logo"><Icon name={icons.gamepad_2}/></span>
    <hgroup>
      <h1>"Game Night Format Picker"</h1>
      <p>"Find a tournament that ends on time, and leaves nobody on the sofa all night."</p>
    </hgroup>
    <div class="row screen-only">
      <button class="ghost" disabled={not current.can_undo} on.click={current.undo_change()}>
        <Icon name={icons.undo_2}/>"Undo"
      </button>
      <Sharing/>
    </div>
  </header>
}

view UnreadableNotice() {
  var is_dismissed = false

  if not @is_dismissed {
    <div class="alert warning unreadable screen-only" role="alert">
      <span>"Your saved evening couldn't be read, so the sample is showing."</span>
      <button class="small" on.click={@is_dismissed = true}>"Dismiss"</button>
    </div>
  }
}

// On a phone these fold away, so that a friend who follows a link sees the plan first.
view Controls() {
  var is_unfolded = false

  <aside class="controls" class.folded={not @is_unfolded} aria-label="Choices">
    <button class="unfold" aria-expanded={@is_unfolded} on.click={@is_unfolded = not @is_unfolded}>
      "Players, screens and format"
      <Icon name={if @is_unfolded { icons.chevron_up } else { icons.chevron_down }}/>
    </button>
    <EveningControls/>
    <FormatControls/>
    <Players/>
  </aside>
}

view Parts() {
  <tabs.Tabs
    id="parts"
    class="screen-only"
    aria-label="The plan"
    items={Part.all}
    selected={@open_part}
    on.select={@open_part = value}
  >
    view label(part) { {part.label} }
  </tabs.Tabs>
  <tabs.Panel id="parts" class="part">
    match @open_part {
      :overview => <Overview/>
      :scores => <Scores/>
      :order => <OrderOfPlay/>
      :alternatives => <Alternatives on.pick={await try_format(value)}/>
    }
  </tabs.Panel>
}

view Overview() {
  <Screens/>
  <section class="panel stages" aria-label="Bracket">
    draw = choices.planned.timetable.draw
    if draw.group_count() > 0 { <GroupGrids/> }
    if not draw.rounds.is_empty() { <Bracket/> }
  </section>
  <Nights/>
}
