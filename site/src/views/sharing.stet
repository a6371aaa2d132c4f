// Sending the evening to friends as a code or a link, and opening one that they've sent.
import browser
import icons { Icon }
import router
import widgets/dialog
import widgets/toasts
import ../rules/setup { Setup }
import ../state/current
import ../state/earlier_evenings
import ../wording/format_names
import ../wording/words
import ./copying

task follow_link {
  restart on router.url

  code = router.fragment()
  if code.is_empty() { return }
  if Setup.from_code(code) is some(shared) {
    await open(shared)
  } else {
    toasts.show("That link is damaged, so your own evening is showing.", kind: :error, duration: 0s)
  }

  // If the code stayed in the address, a reload would throw away any changes made since.
  router.replace("#")
}

fn open(shared: Setup) {
  if shared == current.setup {
    return toasts.show("That's the evening that you already have.")
  }

  hint = match await earlier_evenings.ask_to_open(shared) {
    :called_off => return
    :opened => ""
    :opened_and_kept => " Your last one is under “Open a code”."
  }

  toasts.show("Opened that evening.{hint}", kind: :success)
}

pub view Sharing() {
  var is_opening = false
  var is_sending = false

  <button on.click={@is_opening = true}>"Open a code"</button>
  <button class="primary" on.click={@is_sending = true}><Icon name={icons.send}/>"Share"</button>
  if @is_opening { <OpenDialog on.close={@is_opening = false}/> }
  if @is_sending { <SendDialog on.close={@is_sending = false}/> }
}

view SendDialog(on.close) {
  var address = browser.window.location.href
  live code = current.setup.code()

  <dialog.Dialog aria-label="Send it around" on.close={on.close()}>
    <div class="stack">
      <h2>"Send it around"</h2>
      <p>
        "Either of these shows a friend the same players, bracket, times and scores. If you change anything, send a new one."
      </p>
      <Copyable label="Code" text={@code}/>
      <Copyable label="Link" text="{@address.cut('#').0}#{@code}"/>
      <footer><button on.click={on.close()}>"Done"</button></footer>
    </div>
  </dialog.Dialog>
}

view Copyable(label: Str, text: Str) {
  noun = label.lower_ascii()

  <div class="copyable">
    <label>{label} <input readonly value={text}/></label>
    <button on.click={copying.copy_text("The {noun}", text)}>"Copy {noun}"</button>
  </div>
}

view OpenDialog(on.close) {
  var pasted = ""
  var is_refused = false

  fn choose(setup: Setup) {
    on.close()
    await open(setup)
  }

  fn submit() {
    if Setup.from_code(@pasted) is some(shared) { await choose(shared) } else { @is_refused = true }
  }

  <dialog.Dialog aria-label="Open a friend's evening" on.close={on.close()}>
    <form on.submit={await submit()}>
      <h2>"Open a friend's evening"</h2>
      <label>
        "Their code or link"
        <input autofocus autocomplete="off" value={edit @pasted} on.input={@is_refused = false}/>
      </label>
      if @is_refused {
        <p class="danger" role="alert">"That code can't be read. Check that you have all of it."</p>
      }
      <footer>
        <button type="button" on.click={on.close()}>"Cancel"</button>
        <button class="primary" disabled={@pasted.is_blank()}>"Open"</button>
      </footer>
    </form>
    if not earlier_evenings.listed.is_empty() {
      <h3>"Evenings that you had before"</h3>
      <ul class="list earlier-evenings">
        for setup in earlier_evenings.listed key setup.code() {
          <EarlierEvening setup={setup} on.choose={await choose(setup)}/>
        }
      </ul>
    }
  </dialog.Dialog>
}

view EarlierEvening(setup: Setup, on.choose) {
  (players, evening) = (setup.roster.count(), setup.evening)
  screens = evening.screens.with_noun("screen", "screens")

  <li>
    <div>
      "{words.listing(setup.roster.shown_names())} "
      <small>"{format_names.format_name(setup.format.for_players(players), players)} "</small>
      <small>
        "{screens}, for {words.duration(evening.length)} from {words.clock(evening, 0)} "
      </small>
      <small>"{setup.scores.size.with_noun("score", "scores")} "</small>
    </div>
    <button class="small" on.click={on.choose()}>"Bring back"</button>
  </li>
}
