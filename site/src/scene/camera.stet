// Which part of the pass the window shows. The scene is drawn in meters, with y running up.
import shading { Camera2d, Vec2, vec2 }
import extra/gestures { Motion, Placement }

// The whole view is at least this large, so that the plot and the heap always fit.
const least_width: F32 = 11.2
const least_height: F32 = 6.6
const plot_middle: F32 = 5

// The size of the window, in CSS pixels, and how the viewer has zoomed in on it.
pub data Camera { width: F64 = 960.0, height: F64 = 600.0, zoom: Placement = Placement {} }

pub fn Camera.resize(edit self, width: F64, height: F64) {
  (@width, @height) = (max(width, 1.0), max(height, 1.0))
  @stay_in_bounds()
}

pub fn Camera.follow(edit self, motion: Motion) {
  @zoom.follow(motion, min_scale: 1.0, max_scale: 6.0)
  @stay_in_bounds()
}

fn Camera.stay_in_bounds(edit self) {
  @zoom.x = @zoom.x.clamp(@width * (1.0 - @zoom.scale), 0.0)
  @zoom.y = @zoom.y.clamp(@height * (1.0 - @zoom.scale), 0.0)
}

pub fn Camera.view(self) -> Camera2d {
  whole = @whole_view()
  (left, top) = @zoom.point_under(0.0, 0.0)
  Camera2d {
    top_left: whole.top_left + vec2(F32(left / @width), F32(top / @height)) * whole.size,
    size: whole.size / F32(@zoom.scale),
  }
}

// The picture rises to clear the toolbar, and shrinks if it has to. It keeps half of the window,
// however low that is.
fn Camera.whole_view(self) -> Camera2d {
  (aspect, toolbar_share) = (F32(@width / @height), F32(min(@toolbar_height() / @height, 0.5)))
  height = max(least_height / (1 - toolbar_share), least_width / aspect)
  below_ground = 2.01 + max((height - least_height) * 0.35, height * toolbar_share)
  Camera2d {
    top_left: vec2(plot_middle - height * aspect / 2, height - below_ground),
    size: vec2(height * aspect, -height),
  }
}

// The place that's drawn at a pixel.
pub fn Camera.place_at(self, x: F64, y: F64) -> Vec2 {
  @view().top_left + vec2(F32(x / @width), F32(y / @height)) * @view().size
}

// ## Room for the toolbar
// These are in pixels, and come from site/style.css. layout.tests checks that the two agree.

// The breakpoints of its three @media rules.
const narrow_up_to = 620.0
const low_below = 481.0
const one_row_above = 479.0

// .toolbar's gap, and its panels' padding.
const row_gap = 6.0
const panel_padding = 4.0

// Its buttons' height, and how far it is from the bottom of the window.
table ToolbarSize | button_height: F64 | bottom: F64 {
  full            | 48.0               | 12.0
  low             | 30.0               | 6.0
}

// How many pixels the toolbar takes below the heap. In a wide window it's beside the heap instead.
pub fn Camera.toolbar_height(self) -> F64 {
  if @width > narrow_up_to { return 0.0 }
  size: ToolbarSize = if @height < low_below { :low } else { :full }
  rows = if size == :low and @width > one_row_above { 1.0 } else { 2.0 }
  size.bottom + rows * (size.button_height + 2.0 * panel_padding) + (rows - 1.0) * row_gap
}
