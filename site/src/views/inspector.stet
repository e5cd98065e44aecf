// What's selected, or else the list of places.
import icons { Icon }
import ../rules/grid { Cell, address_of }
import ../state/editing
import ../state/selection
import ../state/survey
import ./cell_details { BuildingFacts, GroundFacts, HeadroomOfBuilding, HeadroomOfCell }
import ./place_details { PlaceDetails }
import ./place_list { PlaceList }

pub view Inspector() {
  if selection.report is some(report) {
    <section class="details" aria-label="Selected place">
      <Title><Name name={report.name} cells={report.place.cells}/></Title>
      <PlaceDetails report={report}/>
    </section>
  } else if selection.cell is some(cell) {
    <section class="details" aria-label="Selected cell">
      if selection.building is some(building) {
        <Title><Name name={building.name} cells={building.cells}/></Title>
        <BuildingFacts building={building}/>
        if selection.building_headroom is some(headroom) {
          <HeadroomOfBuilding headroom={headroom}/>
        }
      } else {
        <Title><p class="name">"{survey.plan.ground[cell].label} at {address_of(cell)}"</p></Title>
        <GroundFacts cell={cell}/>
      }
      if survey.plan.can_build_on(cell) { <HeadroomOfCell cell={cell}/> }
    </section>
  } else {
    <PlaceList/>
  }
}

view Title(children: view()) {
  <header>
    <button
      id="back"
      class="ghost icon"
      aria-label="All places"
      data-tip="All places"
      on.click={selection.select(none)}
    >
      <Icon name={icons.arrow_left}/>
    </button>
    children()
  </header>
}

view Name(name: Str, cells: List<Cell>) {
  <input
    class="name"
    aria-label="Name"
    data-tip="Rename"
    maxlength="40"
    key={cells[0]}
    value={name}
    on.change={editing.rename(cells, value)}
  />
}
