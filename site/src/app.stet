import icons { Icon }
import site
import ./choices
import ./views/controls { EveningControls, FormatControls }
import ./views/verdict { Figures, Verdict }

const config = site.Config { base: "./" }

view Page() {
  <div class="page">
    <header class="masthead">
      <span class="logo"><Icon name={icons.gamepad_2}/></span>
      <hgroup>
        <h1>"Game Night Format Picker"</h1>
        <p>"Find a tournament that ends on time, and leaves nobody on the sofa all night."</p>
      </hgroup>
      <button class="ghost" disabled={not choices.can_undo} on.click={choices.undo_change()}>
        <Icon name={icons.undo_2}/>"Undo"
      </button>
    </header>
    <aside class="controls" aria-label="Choices">
      <EveningControls/>
      <FormatControls/>
    </aside>
    <main>
      <Verdict plan={choices.planned}/>
      <Figures plan={choices.planned} names={choices.names}/>
    </main>
  </div>
}
