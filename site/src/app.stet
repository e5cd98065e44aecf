import icons { Icon }
import ./views/sky { Sky }
import ./views/stage { Stage }
import ./views/totals { Totals }

view Page() {
  <div class="app">
    <header>
      <h1><Icon name={icons.sun}/>"Block Heights and Sunlight"</h1>
    </header>
    <main>
      <Stage/>
    </main>
    <Sky/>
    <aside class="findings" aria-label="Findings">
      <Totals/>
    </aside>
  </div>
}
