// The paints, and the brush's settings.
import icons { Icon }
import ../drawing/colors { color_of_use }
import ../rules/brush { Paint, Tip }
import ../rules/grid { max_stories }
import ../rules/plan { Ground, Use }
import ../state/painting
import ../wording { stories_text }
import ./place_list { GroundIcon }
import ./slider { Slider }
import ./swatch { Swatch }

pub view Toolbox() {
  <section class="toolbox" aria-label="Tools">
    <button
      class="plain tool mode"
      aria-pressed={painting.is_setting_up}
      on.click={painting.switch_mode()}
    >
      <Icon name={icons.land_plot}/>"Set up the site"
    </button>
    <Tool paint={none}><Icon name={icons.mouse_pointer_2}/>"Inspect and turn"</Tool>
    if painting.is_setting_up { <SetUpTools/> } else { <BuildingTools/> }
    <BrushSettings/>
    <div class="group grounds">
      <h2>
        if painting.is_setting_up { "Lay ground outside" } else { "Lay ground" }
      </h2>
      for ground in [Ground.park, Ground.playground, Ground.yard, Ground.street] {
        <Tool paint={:lay(ground)}><GroundIcon ground={ground}/>{ground.label}</Tool>
      }
      <Tool paint={:lay(:open)}><GroundIcon ground={:open}/>"Clear"</Tool>
    </div>
  </section>
}

view BuildingTools() {
  <div class="group">
    <h2>"Raise or lower"</h2>
    for use in Use.all.reversed() {
      <div class="pair">
        <Tool paint={:raise(use)} aria-label="Raise {use.name}">
          <Swatch color={color_of_use(use)}/><span>{use.label}</span><Icon name={icons.arrow_up}/>
        </Tool>
        <Tool paint={:lower(use)} aria-label="Lower {use.name}" data-tip="Lower {use.name}">
          <Icon name={icons.arrow_down}/>
        </Tool>
      </div>
    }
  </div>
}

view SetUpTools() {
  <div class="group">
    <h2>"Line and neighbors"</h2>
    <Tool paint={:add_to_site}><Icon name={icons.square_plus}/>"Add to site"</Tool>
    <Tool paint={:take_from_site}><Icon name={icons.square_minus}/>"Take from site"</Tool>
    <Tool paint={:raise_neighbors}><Icon name={icons.arrow_up}/>"Raise neighbors"</Tool>
    <Tool paint={:lower_neighbors}><Icon name={icons.arrow_down}/>"Lower neighbors"</Tool>
  </div>
}

view Tool(paint: Paint?, children: view(), ...button) {
  <button
    class="plain tool"
    aria-pressed={painting.paint == painting.toolkit.version_of(paint)}
    on.click={painting.choose_paint(paint)}
    ...
  >
    children()
  </button>
}

view BrushSettings() {
  <div class="group">
    <h2>"Brush"</h2>
    <div class="segmented" role="group" aria-label="Brush">
      for tip in Tip.all {
        <button
          class="small"
          aria-pressed={painting.tip == tip}
          on.click={painting.choose_tip(tip)}
        >
          {tip.label}
        </button>
      }
    </div>
    <p><output>{stories_text(painting.stories)}</output>" a stroke"</p>
    <Slider
      aria-label="Stories a stroke"
      min="1"
      max={max_stories}
      setting={painting.stories}
      on.set={painting.choose_stories(value)}
    />
  </div>
}
