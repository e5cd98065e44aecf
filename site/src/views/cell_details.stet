// One cell, the building that it's a part of, and how much more each could take.
import ../rules/building_room { BuildingRoom }
import ../rules/grid { Cell, address_of, cell_area, max_stories, story_meters }
import ../rules/landmarks { Building }
import ../rules/plan { Use }
import ../state/selection
import ../state/survey
import ../wording { date_text, hours_text, stories_text }

pub view BuildingFacts(building: Building) {
  height =
    "{stories_text(building.stories)}, {(F64(building.stories) * story_meters).to_fixed(1)} m"
  area = building.cells.sum(cell => survey.plan.stacks[cell].stories()) * cell_area

  <p id="facts">
    if building.is_neighbor {
      "{height}. It's a neighbor's, so it isn't in your floor area, and only set-up changes it."
    } else {
      "{height}, with {area.with_commas()} m² of floor."
    }
  </p>
}

pub view GroundFacts(cell: Cell) {
  <p id="facts">
    "It gets {hours_text(survey.sun_minutes[cell])} of sun on {date_text(survey.day)}."
  </p>
}

pub view BuildingHeadroom(room: BuildingRoom) {
  <h3>"Headroom of the building"</h3>
  <p id="building-headroom">
    if room.stories == 0 {
      "This building is full. "
    } else {
      "This building could take " <b>"{stories_text(room.stories)} more"</b>
      ", or {room.area().with_commas()} m². "
    }
    {reason_text(room.limits)}
  </p>
  if room.stories > 0 {
    <Fill
      words="Fill the building with"
      aria-label="Fill the building's headroom"
      on.choose={selection.fill_building(room, value)}
    />
  }
}

pub view CellHeadroom(cell: Cell) {
  room = survey.headrooms[cell]

  <h3>"Headroom at {address_of(cell)}"</h3>
  <p id="cell-headroom">
    if room == 0 {
      "This cell is full. "
    } else {
      "By itself, this cell could take " <b>"{stories_text(room)} more"</b> ". "
    }
    {reason_text(selection.limits)}
  </p>
  if room > 0 {
    <Fill
      words="Fill it with"
      aria-label="Fill the headroom"
      on.choose={selection.fill_headroom(value)}
    />
  }
}

// Where the line is too short, the buttons go to the next one together.
view Fill(words: Str, on.choose: Use, ...div) {
  <div class="row" role="group" style.gap="0.3rem" ...>
    {words}
    <div class="row" style.gap="0.3rem">
      for use in Use.all.reversed() {
        <button class="small" aria-label="{words} {use.name}" on.click={on.choose(use)}>
          {use.label}
        </button>
      }
    </div>
  </div>
}

fn reason_text(limits: [Text]) -> Text {
  if limits.is_empty() { return "Buildings stop at {max_stories} stories." }
  "Another story would leave too little sun for {limits.join(" and ")}."
}
