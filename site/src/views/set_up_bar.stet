// The band over the model that shows that set-up is on, and holds its fields.
import icons { Icon }
import ../state/editing
import ../state/painting

pub view SetUpBar() {
  <section class="set-up" aria-label="Set-up">
    <h2><Icon name={icons.land_plot}/>"Setting up the site"</h2>
    <label data-tip="The direction that row A's side faces, clockwise from north">
      "Bearing"
      <input
        class="degrees"
        inputmode="numeric"
        aria-label="Bearing"
        value={editing.study.bearing}
        on.change={editing.set_bearing(value)}
      />
      "°"
    </label>
    <button class="small" on.click={finish()}>"Done"</button>
  </section>
}

fn finish() {
  painting.switch_mode()
  Window.focus("model")
}
