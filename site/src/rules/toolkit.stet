// The page's mode, and the paint that's in hand. With none, the pointer inspects and turns the
// model.
import ./brush { Brush, Paint, Strength, Stroke, Tip }
import ./grid { Cell }

// `put_aside` is the other mode's paint, which comes back with that mode.
pub type Toolkit { pub readonly is_setting_up: Bool, pub readonly paint: Paint?, put_aside: Paint? }
  claim belongs(@paint, @is_setting_up) and belongs(@put_aside, not @is_setting_up)

fn belongs(paint: Paint?, is_setting_up: Bool) -> Bool {
  chosen = paint else return true
  chosen.is_sites_own() != is_setting_up
}

pub fn Toolkit.new() -> Toolkit {
  claim not result.is_setting_up

  Toolkit { is_setting_up: false, paint: :raise(:homes), put_aside: :add_to_site }
}

pub fn Toolkit.switch_mode(edit self) {
  self = Toolkit { is_setting_up: not @is_setting_up, paint: @put_aside, put_aside: @paint }
}

// In set-up, each of the site's paints stands for its like outside the line.
pub fn Toolkit.version_of(self, paint: Paint?) -> Paint? {
  match paint {
    some(:raise(_)) if @is_setting_up => :raise_neighbors
    some(:lower(_)) if @is_setting_up => :lower_neighbors
    some(:lay(ground)) if @is_setting_up => :lay_outside(ground)
    else => paint
  }
}

pub fn Toolkit.choose(edit self, paint: Paint?) {
  require @is_setting_up or belongs(paint, false)

  @paint = @version_of(paint)
}

pub fn Toolkit.stroke_from(
  self,
  cell: Cell,
  tip: Tip,
  stories: Strength,
  is_reversed: Bool,
) -> Stroke? {
  claim (result is none) == (@paint is none)

  // Outside set-up, every stroke has one of the site's own paints, and in set-up none does.
  claim if result is some(stroke) {
    (stroke.brush.paint is :raise(_) | :lower(_) | :lay(_)) != @is_setting_up
  }

  paint = try @paint
  Stroke(Brush { paint: if is_reversed { paint.reversed() } else { paint }, tip, stories }, cell)
}
