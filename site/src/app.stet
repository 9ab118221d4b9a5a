// A harmonograph whose pendulums are fitted to a scribble.
import ./pen
import ./sheet { Sheet }
import ./status { Status }

view Page() {
  <main class="dark" on.keydown.escape={pen.abandon()}>
    <header>
      <h1>"Pendulums " <em>"finish"</em> " your scribble"</h1>
      <Status/>
    </header>
    <div class="table"><Sheet/></div>
  </main>
}
