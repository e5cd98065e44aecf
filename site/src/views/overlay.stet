// The words and marks that lie over the model.
import ../drawing/marks { Mark }
import ../drawing/space { Point, block_on, level_of, middle_of }
import ../drawing/walls { Side, wall_of }
import ../rules/brush { Brush, Stroke }
import ../rules/grid { Cell, address_of }
import ../state/layers
import ../state/painting
import ../state/selection
import ../state/survey
import ../state/viewing

fn points_of(face: [Point]) -> Text {
  face.map(corner => viewing.lens.project(corner)).map(dot => "{dot.x},{dot.y}").join(" ")
}

view Writing(mark: Mark, ...text) {
  <text
    x={mark.at.x}
    y={mark.at.y}
    font-size={mark.font_size}
    textLength={mark.fitted_width()}
    lengthAdjust="spacingAndGlyphs"
    ...
  >
    {mark.text}
  </text>
}

pub view Rim() {
  <g class="rim" aria-hidden="true">
    for mark in layers.rim key mark.text { <Writing mark={mark}/> }
  </g>
}

pub view Numbers() {
  <g class="numbers" aria-hidden="true">
    for mark in layers.numbers key mark.cell {
      cell = mark.cell else continue
      <Writing
        mark={mark}
        data-cell={address_of(cell)}
        class.on-dark={layers.tints[cell]?.is_dark() else false}
      />
    }
  </g>
}

// Outlines the cells that the brush would touch.
pub view Cursor(cell: Cell) {
  live touched: List<Cell> = match painting.paint {
    some(paint) => Stroke(Brush { paint, tip: painting.tip }, cell).cells()
    none => [cell]
  }

  if layers.layer == :headroom and survey.headrooms[cell] > 0 { <Ghost cell={cell}/> }
  <g id="cursor">
    for under in @touched {
      <polygon class="cursor" points={points_of(block_on(under, survey.heights[under]).roof())}/>
    }
  </g>
}

pub view Selected() {
  cell = selection.cell else return

  if selection.building is some(building) and not building.is_neighbor {
    <Roofs cells={building.cells}/>
  }
  if selection.report is none {
    <polygon class="selected" points={points_of(block_on(cell, survey.heights[cell]).roof())}/>
    if survey.headrooms[cell] > 0 { <Ghost cell={cell}/> }
  }
}

// A roof that's hidden is marked faintly, so that what stands before it doesn't seem to be
// selected.
view Roofs(cells: List<Cell>) {
  <g class="selected-building" class.clear={layers.layer == :headroom}>
    for cell in cells {
      stories = survey.heights[cell]
      <polygon
        data-roof={address_of(cell)}
        class.behind={not viewing.is_in_sight(middle_of(cell, stories))}
        points={points_of(block_on(cell, stories).roof())}
      />
    }
  </g>
}

// One cell's headroom, as a column of glass.
view Ghost(cell: Cell) {
  block = block_on(cell, survey.heights[cell] + survey.headrooms[cell])

  <g class="ghost-column">
    for side in Side.all {
      if not side.faces(viewing.lens.eye) { continue }
      <polygon
        points={points_of(wall_of(block, side).face(level_of(survey.heights[cell]), block.top))}
      />
    }
    <polygon points={points_of(block.roof())}/>
  </g>
}
