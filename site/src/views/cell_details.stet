// One cell, the building that it's a part of, and how much more each could take.
import browser
import ../rules/building_headroom { BuildingHeadroom }
import ../rules/grid { Cell, address_of, cell_area, max_stories, story_meters }
import ../rules/landmarks { Building }
import ../rules/plan { Use }
import ../state/filling { Holder, Offer }
import ../state/selection
import ../state/survey
import ../wording { date_text, hours_text, stories_text }

pub view BuildingFacts(building: Building) {
  height =
    "{stories_text(building.stories)}, {(F64(building.stories) * story_meters).to_fixed(1)} m"
  area = building.cells.sum(cell => survey.plan.stacks[cell].stories()) * cell_area

  <p id="facts">
    if building.is_neighbor {
      "{height}. It's a neighbor's, so it isn't in your floor area, and only set-up changes it."
    } else {
      "{height}, with {area.with_commas()} m² of floor."
    }
  </p>
}

pub view GroundFacts(cell: Cell) {
  <p id="facts">
    "It gets {hours_text(survey.sun_minutes[cell])} of sun on {date_text(survey.day)}."
  </p>
}

pub view HeadroomOfBuilding(headroom: BuildingHeadroom) {
  <h3>"Headroom of the building"</h3>
  <p id="building-headroom">
    if headroom.stories == 0 {
      "This building is full. "
    } else {
      "This building could take " <b>"{stories_text(headroom.stories)} more"</b>
      ", or {headroom.area().with_commas()} m². "
    }
    {reason_text(headroom.limits)}
  </p>
  if headroom.stories > 0 {
    <Fill
      words="Fill the building with"
      aria-label="Fill the building's headroom"
      offer={:building(headroom)}
    />
  }
}

pub view HeadroomOfCell(cell: Cell) {
  headroom = survey.headrooms[cell]

  <h3>"Headroom at {address_of(cell)}"</h3>
  <p id="cell-headroom">
    if headroom == 0 {
      "This cell is full. "
    } else {
      "By itself, this cell could take " <b>"{stories_text(headroom)} more"</b> ". "
    }
    {reason_text(selection.limits)}
  </p>
  if headroom > 0 {
    <Fill words="Fill it with" aria-label="Fill the headroom" offer={:cell(cell, headroom)}/>
  }
}

// Where the line is too short, the buttons go to the next one together.
view Fill(words: Str, offer: Offer, ...div) {
  <div class="row" role="group" style.gap="0.3rem" ...>
    {words}
    <div class="row" style.gap="0.3rem">
      for use in Use.all.reversed() {
        <FillButton offer={offer} use={use} aria-label="{words} {use.name}"/>
      }
    </div>
  </div>
}

// The focus stays where it is until the click. Leaving a field sooner would save what's typed
// there, and change the figure or move the button in mid-press. An `on.pointerdown` would leave it
// too. state/presses.stet says who else hears the press.
view FillButton(offer: Offer, use: Use, ...button) {
  fn listen(button: Element) {
    button.on_pointerdown(event => if event.button == 0 {
      begin(button, :pointer(event.pointer_id))
    })

    button.on_keydown(event => if event.key is " " | "Enter" and not event.repeat {
      begin(button, :key)
    })

    button.on_mousedown(event => event.prevent_default())
    button.on_click(_ => click(button))
  }

  fn begin(button: Element, holder: Holder) { filling.begin_press(offer, use, button, holder) }
  fn click(button: Element) { filling.end_with_click(offer, use, button) }

  <button class="small" on.mount={listen(element)} ...>{use.label}</button>
}

fn reason_text(limits: [Text]) -> Text {
  if limits.is_empty() { return "Buildings stop at {max_stories} stories." }
  "Another story would leave too little sun for {limits.join(" and ")}."
}
