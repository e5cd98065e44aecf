// The words and marks that lie over the model.
import ../drawing/space { Point, block_on, level_of, middle_of }
import ../drawing/tags { number_font_size }
import ../drawing/walls { Side, wall_of }
import ../rules/brush { Brush, Stroke }
import ../rules/grid { Cell, address_of, columns, rows }
import ../state/layers
import ../state/painting
import ../state/selection
import ../state/survey
import ../state/viewing

fn points_of(face: [Point]) -> Text {
  face.map(corner => viewing.lens.project(corner)).map(dot => "{dot.x},{dot.y}").join(" ")
}

// Text at a point of the model, unless a building hides that.
view Writing(point: Point, words: Str) {
  if viewing.is_in_sight(point) {
    dot = viewing.lens.project(point)
    <text x={dot.x} y={dot.y}>{words}</text>
  }
}

pub view Rim() {
  <g class="rim" aria-hidden="true">
    for column in 0..columns {
      <Writing
        point={Point { x: F64(column) + 0.5, y: F64(rows) + 0.5, z: 0.0 }}
        words="{column + 1}"
      />
    }
    for row in 0..rows {
      <Writing
        point={Point { x: F64(columns) + 0.5, y: F64(row) + 0.5, z: 0.0 }}
        words={address_of(row * columns)[..1]}
      />
    }
  </g>
}

pub view Numbers() {
  <g class="numbers" font-size={number_font_size} aria-hidden="true">
    for number in layers.numbers {
      <text
        x={number.at.x}
        y={number.at.y}
        data-cell={address_of(number.cell)}
        class.on-dark={layers.tints[number.cell]?.is_dark() else false}
      >
        {number.digits}
      </text>
    }
  </g>
}

// Outlines the cells that the brush would touch.
pub view Cursor(cell: Cell) {
  live touched: List<Cell> = match painting.paint {
    some(paint) => Stroke(Brush { paint, tip: painting.tip }, cell).cells()
    none => [cell]
  }

  if layers.layer == :headroom and survey.headrooms[cell] > 0 { <Ghost cell={cell}/> }
  <g id="cursor">
    for under in @touched {
      <polygon class="cursor" points={points_of(block_on(under, survey.heights[under]).roof())}/>
    }
  </g>
}

pub view Selected() {
  cell = selection.cell else return

  if selection.report is none {
    <polygon class="selected" points={points_of(block_on(cell, survey.heights[cell]).roof())}/>
    if survey.headrooms[cell] > 0 { <Ghost cell={cell}/> }
  }
}

// One cell's headroom, as a column of glass.
view Ghost(cell: Cell) {
  block = block_on(cell, survey.heights[cell] + survey.headrooms[cell])

  <g class="ghost-column">
    for side in Side.all {
      if not side.faces(viewing.lens.eye) { continue }
      <polygon
        points={points_of(wall_of(block, side).face(level_of(survey.heights[cell]), block.top))}
      />
    }
    <polygon points={points_of(block.roof())}/>
  </g>
}
