import ../rules/grid { cell_count, whole_grid }
import ../rules/samples { build }
import ./camera { Angle, model_angle, plan_angle }

fn fills_of_mixed_tower(angle: Angle) -> List<Text> {
  var plan = Plan(whole_grid)
  build(edit plan, "M10", "M10", 4, use: :homes)
  build(edit plan, "M10", "M10", 1, use: :shops)
  sun = Sun { east: 0.0, south: 0.6, up: 0.8 }
  scene = Scene { plan, tints: List.filled(cell_count, none), camera: Camera(angle, plan), sun }

  shapes_of(scene).filter_map(shape => shape.fill)
}

test "a tower's roof has its top use's color, and its walls show the others" {
  shop_front = color_of_use(:shops).darker(6).css()
  expect fills_of_mixed_tower(each(model_angle, plan_angle)).last() == color_of_use(:homes).css()
  expect fills_of_mixed_tower(model_angle).has(shop_front)
  expect not fills_of_mixed_tower(plan_angle).has(shop_front)
}
