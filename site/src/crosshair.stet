// What stands in for the mouse when the picture is worked by keys.
import extra/gestures { Motion }
import ./scene/camera { Camera }

// An arrow key crosses the window in this many steps, or in four times as many with Shift.
const steps_across = 80.0

// `across` and `down` are shares of the window. `is_down` is true during a stroke.
pub data Crosshair { across: F64 = 0.5, down: F64 = 0.5, is_down: Bool = false }

pub fn Crosshair.pixel(self, lens: Camera) -> (F64, F64) {
  (@across * lens.width, @down * lens.height)
}

// Moves by a step. What doesn't fit in the window moves the view instead.
pub fn Crosshair.nudge(edit self, right: F64, down: F64, is_fine: Bool, edit lens: Camera) {
  step = lens.width / steps_across / (if is_fine { 4.0 } else { 1.0 })
  (from_x, from_y) = @pixel(lens)
  (to_x, to_y) = (from_x + right * step, from_y + down * step)
  (x, y) = (to_x.clamp(0.0, lens.width), to_y.clamp(0.0, lens.height))
  lens.follow(Motion { x, y, dx: x - to_x, dy: y - to_y })
  (@across, @down) = (x / lens.width, y / lens.height)
}
