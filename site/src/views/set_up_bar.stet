// The band over the model that shows that set-up is on, and holds its fields.
import icons { Icon }
import widgets/toasts
import ../rules/study { is_too_long, most_title_chars }
import ../rules/sun { most_bearing }
import ../state/editing
import ../state/painting
import ../state/saving
import ./number_field { NumberField }

pub view SetUpBar() {
  <section class="set-up" aria-label="Set-up">
    <h2><Icon name={icons.land_plot}/>"Setting up the site"</h2>
    <label class="title">
      "Title"
      <input value={saving.study.title} on.change={retitle(value)}/>
    </label>
    <label data-tip="The direction that row A's side faces, clockwise from north">
      "Bearing"
      <NumberField
        class="degrees"
        label="Bearing"
        number={saving.study.bearing}
        most={most_bearing}
        on.enter={editing.set_bearing(value)}
      />
      "°"
    </label>
    <button class="small" on.click={finish()}>"Done"</button>
  </section>
}

// The field has no maxlength, which would count the spaces at the ends, and some characters twice.
fn retitle(title: Str) {
  if is_too_long(title) {
    toasts.show("A title can have up to {most_title_chars} characters.", kind: :error)
  }

  editing.retitle(title)
}

fn finish() {
  painting.switch_mode()
  Window.focus("model")
}
