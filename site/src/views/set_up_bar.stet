// The band over the model that shows that set-up is on.
import icons { Icon }
import ../state/painting

pub view SetUpBar() {
  <section class="set-up" aria-label="Set-up">
    <h2><Icon name={icons.land_plot}/>"Setting up the site"</h2>
    <button class="small" on.click={finish()}>"Done"</button>
  </section>
}

fn finish() {
  painting.switch_mode()
  Window.focus("model")
}
