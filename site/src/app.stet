import icons { Icon }
import widgets/tooltips
import ./views/grid { Grid }
import ./views/toolbar { Toolbar }

view Page() {
  <main class="page">
    <header class="masthead">
      <span class="logo"><Icon name={icons.moon_star}/></span>
      <hgroup>
        <h1>"Ad Hours Bid Grid"</h1>
        <p>"Make each day's budget last until the hours that sell."</p>
      </hgroup>
    </header>
    <div class="workspace">
      <section class="panel week" aria-label="The week">
        <Toolbar/>
        <Grid/>
      </section>
    </div>
    <tooltips.Tooltips/>
  </main>
}
