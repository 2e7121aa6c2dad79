import icons { Icon }
import ./views/grid { Grid }

view Page() {
  <main class="page">
    <header class="masthead">
      <span class="logo"><Icon name={icons.moon_star}/></span>
      <hgroup>
        <h1>"Ad Hours Bid Grid"</h1>
        <p>"Make each day's budget last until the hours that sell."</p>
      </hgroup>
    </header>
    <div class="workspace">
      <section class="panel week" aria-label="The week">
        <Grid/>
      </section>
    </div>
  </main>
}
