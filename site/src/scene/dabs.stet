// People, plants and marks are all painted in dabs of one brush: tapering lines that have round
// ends.
import shading { Quad, Rgb, Rgba, Vec2, mix, saturate, smoothstep }
import ./air { Air }

// The radius goes from `from_radius` to `to_radius`, and the edge fades over `blur` meters.
pub data Dab { from: Vec2, to: Vec2, from_radius: F32, to_radius: F32, color: Rgba, blur: F32 = 0 }

pub fn taper(from: Vec2, to: Vec2, from_radius: F32, to_radius: F32, color: Rgb) -> Dab {
  Dab { from, to, from_radius, to_radius, color: color.opaque() }
}

pub fn line(from: Vec2, to: Vec2, radius: F32, color: Rgb) -> Dab {
  taper(from, to, radius, radius, color)
}

pub fn dot(at: Vec2, radius: F32, color: Rgb) -> Dab { line(at, at, radius, color) }

pub fn Dab.faded(self, opacity: F32) -> Dab {
  Dab { ..self, color: @color.rgb().with_alpha(@color.a * opacity) }
}

// The same dab, fading all the way from its middle to its edge.
pub fn Dab.blurred(self) -> Dab { Dab { ..self, blur: @from_radius } }

pub fn Dab.quad(self, air: Air) -> Quad {
  // A dot has no direction of its own, so it's given one.
  Quad.stroke(@from, @to + 0.0001, max(@from_radius, @to_radius) + air.pixel)
}

pub fn Dab.color_at(self, at: Vec2, air: Air) -> Rgba {
  way = @to - @from
  along = saturate((at - @from).dot(way) / max(way.length_squared(), 1e-9))
  distance = (at - @from - way * along).length() - mix(@from_radius, @to_radius, along)
  cover = smoothstep(air.pixel * 0.7, -air.pixel * 0.7 - @blur, distance)
  @color.rgb().with_alpha(@color.a * (if @blur > 0 { cover * cover } else { cover }))
}
