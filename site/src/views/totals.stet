// What the plan yields.
import ../drawing/colors { color_of_use }
import ../rules/areas { apartment_area, apartments, floor_area, floor_area_of, site_area }
import ../rules/plan { Use }
import ../state/survey
import ../wording { empty_site_text }
import ./swatch { Swatch }

pub view Totals() {
  live area = floor_area(survey.plan)
  live land = site_area(survey.plan)
  live full_bar = max(1, max(@area, survey.study.target))

  <section class="totals" aria-label="Floor area">
    <div class="headline">
      <div>
        <h2>"Floor area"</h2>
        <p class="figure" id="floor-area">"{@area.with_commas()} m²"</p>
        if @land > 0 {
          <small id="ratio">"{(F64(@area) / F64(@land)).to_fixed(2)} × the site's area"</small>
        }
      </div>
      <div>
        <h2>"Apartments"</h2>
        <p class="figure" id="apartments">"≈ {apartments(survey.plan).with_commas()}"</p>
        <small>"at {apartment_area} m² each"</small>
      </div>
    </div>
    if @land == 0 { <p>{empty_site_text}</p> }
    <div class="mix" aria-hidden="true">
      for use in Use.all.reversed() {
        <Swatch
          color={color_of_use(use)}
          style.width="{100.0 * F64(floor_area_of(survey.plan, use)) / F64(@full_bar)}%"
        />
      }
    </div>
    <dl class="uses">
      for use in Use.all.reversed() {
        <div>
          <dt><Swatch color={color_of_use(use)}/>{use.label}</dt>
          <dd>"{floor_area_of(survey.plan, use).with_commas()} m²"</dd>
        </div>
      }
    </dl>
  </section>
}
