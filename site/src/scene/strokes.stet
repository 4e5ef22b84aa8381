// People, plants and marks are all painted with one brush: a tapering line that has round ends.
import shading { Quad, Rgb, Rgba, Vec2, mix, saturate, smoothstep }
import ./air { Air }

// The radius goes from `from_radius` to `to_radius`, and the edge fades over `blur` meters.
pub data Stroke {
  from: Vec2,
  to: Vec2,
  from_radius: F32,
  to_radius: F32,
  color: Rgba,
  blur: F32 = 0,
}

pub fn taper(from: Vec2, to: Vec2, from_radius: F32, to_radius: F32, color: Rgb) -> Stroke {
  Stroke { from, to, from_radius, to_radius, color: color.opaque() }
}

pub fn line(from: Vec2, to: Vec2, radius: F32, color: Rgb) -> Stroke {
  taper(from, to, radius, radius, color)
}

pub fn dot(at: Vec2, radius: F32, color: Rgb) -> Stroke { line(at, at, radius, color) }

pub fn Stroke.faded(self, opacity: F32) -> Stroke {
  Stroke { ..self, color: @color.rgb().with_alpha(@color.a * opacity) }
}

// The same stroke, fading all the way from its middle to its edge.
pub fn Stroke.blurred(self) -> Stroke { Stroke { ..self, blur: @from_radius } }

pub fn Stroke.quad(self, air: Air) -> Quad {
  // A dot has no direction of its own, so it's given one.
  Quad.stroke(@from, @to + 0.0001, max(@from_radius, @to_radius) + air.pixel)
}

pub fn Stroke.color_at(self, at: Vec2, air: Air) -> Rgba {
  way = @to - @from
  along = saturate((at - @from).dot(way) / max(way.length_squared(), 1e-9))
  distance = (at - @from - way * along).length() - mix(@from_radius, @to_radius, along)
  cover = smoothstep(air.pixel * 0.7, -air.pixel * 0.7 - @blur, distance)
  @color.rgb().with_alpha(@color.a * (if @blur > 0 { cover * cover } else { cover }))
}
