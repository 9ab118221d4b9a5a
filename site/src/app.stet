// A harmonograph whose pendulums are fitted to a scribble.
import widgets/toasts
import widgets/tooltips
import ./controls { Examples, Inks, Sliders }
import ./keys
import ./pendulums { Rack }
import ./rhythm_picker { RhythmPicker }
import ./saving { Saving }
import ./sheet { Sheet }
import ./status { Status }
import ./transport { Transport }

view Page() {
  <main class="dark" on.keydown={keys.press(event)}>
    <header>
      <h1>"Pendulums " <em>"finish"</em> " your scribble"</h1>
      <Status/>
      <Examples/>
    </header>
    <div class="table"><Sheet/><Transport/></div>
    <div class="panel"><Rack/><RhythmPicker/><Sliders/><Inks/><Saving/></div>
    <toasts.ToastList/>
    <tooltips.Tooltips popup_class="tip"/>
  </main>
}
