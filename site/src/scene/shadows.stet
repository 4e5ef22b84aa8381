// The dark heart of the stonework, which is seen through its joints, and its shadow on the turf.
import gpu
import graphics { Grid }
import shading { Rgba, Vec2, mix, rgb, smoothstep, vec2 }
import ../craft/outline { plot_width }
import ../craft/skyline { Skyline, column_count }
import ./air { Air }

// The heights of the structure, in meters.
pub fn heights(sky: Skyline) -> Grid<F32> {
  var grid = Grid.filled(column_count, 1, F32(0))
  grid.cells = gpu.Buffer.of(sky.columns.map(column => F32(column.top) / 1000))
  grid
}

fn height_at(tops: Grid<F32>, x: F32) -> F32 { tops.sample(vec2(x * 1000 / plot_width, 0.5), mix) }

// `shade` is the sum of every stone's `shade_at`.
pub fn color_at(at: Vec2, shade: Rgba, tops: Grid<F32>, air: Air) -> Rgba {
  dark = air.light(rgb(0.028, 0.03, 0.028), 0)
  if at.y < 0 { return dark.with_alpha(cast_shadow(at, tops, air)) }
  enclosure = shade.r - shade.gb().length() * 1.25
  below_top = height_at(tops, at.x) - at.y
  dark.with_alpha(smoothstep(0, 0.45, enclosure) * smoothstep(0, 0.02, below_top))
}

// The sun is beyond the stones, so their shadow falls toward the viewer, and blurs as it comes.
fn cast_shadow(at: Vec2, tops: Grid<F32>, air: Air) -> F32 {
  x = at.x - at.y * (air.sun.x - 5) * 0.25 * (1 - air.night)
  var shadow: F32 = 0
  for k in -2..=2 {
    reach = height_at(tops, x + F32(k) * (0.01 - at.y * 0.1)) * 0.4
    shadow += smoothstep(0, 0.05 + reach * 0.8, reach + at.y)
  }

  shadow * 0.14
}
