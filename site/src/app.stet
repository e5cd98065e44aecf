import icons { Icon }
import widgets/toasts
import widgets/tooltips
import ./views/sky { Sky }
import ./views/stage { Stage }
import ./views/toolbox { Toolbox }
import ./views/top_bar { History }
import ./views/totals { Totals }
import ./views/view_controls { Compass, ViewControls }

view Page() {
  <div class="app">
    <header>
      <h1><Icon name={icons.sun}/>"Block Heights and Sunlight"</h1>
      <History/>
    </header>
    <Toolbox/>
    <main>
      <div class="bar"><ViewControls/></div>
      <div class="model"><Stage/><Compass/></div>
    </main>
    <Sky/>
    <aside class="findings" aria-label="Findings">
      <Totals/>
    </aside>
    <toasts.ToastList/>
    <tooltips.Tooltips/>
  </div>
}
