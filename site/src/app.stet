import icons { Icon }
import widgets/toasts
import widgets/tooltips
import ./views/sky { Sky }
import ./views/stage { Stage }
import ./views/toolbox { Toolbox }
import ./views/top_bar { History }
import ./views/totals { Totals }

view Page() {
  <div class="app">
    <header>
      <h1><Icon name={icons.sun}/>"Block Heights and Sunlight"</h1>
      <History/>
    </header>
    <Toolbox/>
    <main>
      <Stage/>
    </main>
    <Sky/>
    <aside class="findings" aria-label="Findings">
      <Totals/>
    </aside>
    <toasts.ToastList/>
    <tooltips.Tooltips/>
  </div>
}
