import icons { Icon }
import ./views/odds_panel { OddsPanel }
import ./views/outline_panel { OutlinePanel }

view Page() {
  <div class="page">
    <header class="masthead">
      <span class="logo"><Icon name={icons.gem}/></span>
      <hgroup>
        <h1>"Nested Treasure Odds"</h1>
        <p>"Nest your reward tables, and see how rare everything really is."</p>
      </hgroup>
    </header>
    <main>
      <div class="editing"><OutlinePanel/></div>
      <div class="results"><OddsPanel/></div>
    </main>
  </div>
}
