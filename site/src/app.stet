import icons { Icon }
import widgets/tabs
import widgets/toasts
import widgets/tooltips
import ./examples { Example }
import ./rules/brush { Stroke }
import ./rules/fills
import ./rules/findings
import ./rules/headroom
import ./rules/menu { Menu }
import ./rules/plan { Plan }
import ./state/commands
import ./state/layers
import ./state/painting
import ./state/presses
import ./state/sites
import ./views/brief { Brief }
import ./views/help { Help }
import ./views/inspector { Inspector }
import ./views/legend { Legend }
import ./views/set_up_bar { SetUpBar }
import ./views/sky { Sky }
import ./views/stage { Stage }
import ./views/toolbox { Toolbox }
import ./views/top_bar { FileButtons, History, SiteMenu }
import ./views/totals { Totals }
import ./views/view_controls { ViewControls }

// No screen works out headroom for places or a day of its own choosing.
claim never uses headroom.headroom_map except [findings.headrooms_of]
claim never uses headroom.ceilings_for except [findings.headrooms_of, findings.places_limiting]

// Outside the examples, stories go up only by a stroke or a fill, and only a stroke changes the
// line or what's beyond it.
claim never uses Plan.raise except [
  Stroke.painted_on,
  fills.fill_cell,
  fills.fill_building,
  Example.study,
]

claim never uses Plan.surround except [Stroke.painted_on, Example.study]
claim never uses Plan.change_neighbor except [Stroke.painted_on]
claim never uses Plan.move_line except [Stroke.painted_on]

// Nothing but a stroke takes stories down, or lays other ground over a place.
claim never uses Plan.lower except [Stroke.painted_on]
claim never uses Plan.lay except [Stroke.painted_on, Example.study]

// Only an example or a file can push a study out of the site menu.
claim never uses Menu.keep_latest_ten except [sites.start_on]

view Page() {
  <div class="app" on.mount={presses.listen()} on.keydown={commands.hear(event)}>
    <header>
      <h1><Icon name={icons.sun}/>"Block Heights and Sunlight"</h1>
      <SiteMenu/>
      <History/>
      <div class="row end"><FileButtons/><Help/></div>
    </header>
    <Toolbox/>
    <main class.setting-up={painting.is_setting_up}>
      if painting.is_setting_up { <SetUpBar/> }
      <div class="bar">
        <tabs.Tabs
          id="layers"
          aria-label="Layers"
          items={layers.Layer.all}
          selected={layers.layer}
          on.select={layers.choose(value)}
        >
          view label(layer) { {layer.label} }
        </tabs.Tabs>
        <ViewControls/>
      </div>
      <tabs.Panel id="layers" class="model"><Stage/></tabs.Panel>
      <Legend/>
    </main>
    <Sky/>
    <aside class="findings" aria-label="Findings" tabindex="-1">
      <Totals/>
      <Brief/>
      <Inspector/>
    </aside>
    <toasts.ToastList/>
    <tooltips.Tooltips/>
  </div>
}
