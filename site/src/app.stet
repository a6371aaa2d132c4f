import icons { Icon }
import site
import ./choices
import ./views/verdict { Figures, Verdict }

const config = site.Config { base: "./" }

view Page() {
  <div class="page">
    <header class="masthead">
      <span class="logo"><Icon name={icons.gamepad_2}/></span>
      <hgroup>
        <h1>"Game Night Format Picker"</h1>
        <p>"Find a tournament that ends on time, and leaves nobody on the sofa all night."</p>
      </hgroup>
    </header>
    <main>
      <Verdict plan={choices.planned}/>
      <Figures plan={choices.planned} names={choices.names}/>
    </main>
  </div>
}
