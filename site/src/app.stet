import ./views/controls { Controls }
import ./views/stage { Stage }

view Page() {
  <div class="hotel dark">
    <header class="masthead">
      <h1>"Wrong Convention, " <em>"Right Ballroom"</em></h1>
    </header>
    <main class="floor-plan">
      <div class="screening"><Stage/><Controls/></div>
    </main>
  </div>
}
