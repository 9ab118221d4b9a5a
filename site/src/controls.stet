// The small controls in the panel beside the paper.
import ./example { Example }
import ./studio

pub view Examples() {
  <div class="examples" role="group" aria-label="Examples">
    <span class="muted">"Or watch"</span>
    for example in Example.all {
      <button class="small" on.click={studio.show_example(example)}>{example.label}</button>
    }
  </div>
}
