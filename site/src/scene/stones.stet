// Draws stones, with their facets, lichen and moss.
import shading {
  Quad, Rgb, Rgba, Vec2, abs, direction, exp, fract, mix, noise, random, rgb, rgba, saturate, sin,
  smoothstep, vec2,
}
import ../craft/quarry { most_corners }
import ../life/placement { Placement, meters }
import ../life/world { World, day_seconds }
import ../life/yard { Past, Setting, Yard }
import ../rules/shape { Shape }
import ../rules/works { StoneId }
import ./air { Air, clouds }

pub table Rock | color: Rgb {
  granite      | rgb(0.33, 0.31, 0.29)
  slate        | rgb(0.16, 0.19, 0.23)
  gritstone    | rgb(0.31, 0.25, 0.175)
  limestone    | rgb(0.44, 0.41, 0.34)
  greywacke    | rgb(0.22, 0.22, 0.205)
  sandstone    | rgb(0.32, 0.205, 0.145)
}

pub fn rock_of(stone: StoneId) -> Rock { Rock.all[(random(stone) * 6).to_int_clamped(0, 5)] }

// How far the moss has got, from 0 to 1, on a stone that has been set for that many seconds in all.
pub fn moss_after(seconds: F64) -> F32 { 1 - exp(F32(-seconds / (day_seconds * 3.0))) }

// The corners are in meters, and a shape that has fewer repeats its last. `seed` is from 0 to 1.
// The moss has the pattern of the place where it began, which is `home`.
pub data Sprite {
  corners: [Vec2; most_corners],
  quad: Quad,
  place: Placement,
  home: Placement,
  color: Rgb,
  seed: F32,
  moss: F32,
  opacity: F32 = 1,
}

// A quad has this much room around its stone, for the shade that the stone casts.
const margin: F32 = 0.16

pub fn Sprite.new(stone: StoneId, shape: Shape, place: Placement, moss: F32) -> Sprite {
  first = place.locate(shape.corners[0])
  var corners = [first; most_corners], low = first, high = first
  for k in 1..most_corners {
    corners[k] = place.locate(shape.corners[min(k, shape.corners.size - 1)])
    (low, high) = (low.min(corners[k]), high.max(corners[k]))
  }

  if place.face < 0 { corners.reverse() }
  seed = random(stone + 500_000)
  quad = Quad.rectangle((low + high) / 2, high - low + margin * 2, 0)
  color = rock_of(stone).color * (0.85 + seed * 0.3)
  Sprite { corners, quad, place, home: place, color, seed, moss }
}

// A stone that has been set has the moss that grew on it then, wherever it is now.
fn with_past(stone: StoneId, shape: Shape, place: Placement, past: Past?) -> Sprite {
  grown = past else return Sprite(stone, shape, place, 0)
  Sprite {
    ..Sprite(stone, shape, place, moss_after(grown.seconds)),
    home: Placement.of_pose(grown.first_pose),
  }
}

// A wedge has no number to take its rock and grain from. With its own stone's, it would look like
// part of that stone, so it borrows the next one's. Its shape is already in place, and it gets half
// the moss.
fn wedge_sprite(shape: Shape, setting: Setting, time: F64) -> Sprite {
  lookalike = setting.stone + 1
  Sprite(lookalike, shape, Placement { at: Vec2.zero() }, moss_after(time - setting.time) * 0.5)
}

// The stones and wedges of the structure.
pub fn laid(yard: Yard, time: F64) -> List<Sprite> {
  var sprites = List<Sprite>()
  for setting in yard.settings {
    if setting.seat.wedge is some(wedge) { sprites.push(wedge_sprite(wedge.shape, setting, time)) }
    sprites.push(
      with_past(
        setting.stone,
        yard.works.stones[setting.stone],
        Placement.of_pose(setting.seat.pose),
        yard.past_of(setting, time),
      )
    )
  }

  sprites
}

// A stone that's in the heap or in someone's hands, if it's in sight.
pub fn loose(world: World, stone: StoneId) -> Sprite? {
  place = try world.loose.get(stone)
  with_past(stone, world.yard.works.stones[stone], place, world.yard.pasts.get(stone))
}

// `distance` is to the stone's edge, and is negative inside. `outward` points through the nearest
// edge, and `lean` is the way that the facet at that place faces.
data Relief { distance: F32, outward: Vec2, lean: Vec2 }

// The stone's face is cut by planes: a steep one that rises from each edge, and a shallow one.
fn Sprite.relief(self, at: Vec2, wobble: F32) -> Relief {
  var found = Relief { distance: -9, outward: Vec2.zero(), lean: Vec2.zero() }
  var height: F32 = 0.05 + wobble
  for k in 0..most_corners {
    edge = @corners[(k + 1) % most_corners] - @corners[k]
    if edge.length_squared() < 1e-8 { continue }
    outward = vec2(edge.y, -edge.x) / edge.length()
    distance = (at - @corners[k]).dot(outward)
    if distance > found.distance { (found.distance, found.outward) = (distance, outward) }

    luck = fract(@seed * 37 + F32(k) * 0.618)
    (steep, shallow) =
      (-distance * (1.1 + luck * 2.2) + wobble, 0.026 + luck * 0.02 - distance * 0.12)
    if steep < height { (height, found.lean) = (steep, outward) }
    if shallow < height { (height, found.lean) = (shallow, outward * 0.25) }
  }

  found
}

// Which of the stone's points is drawn at a place, and where that point was when the moss began.
fn Sprite.on_stone(self, at: Vec2) -> Vec2 {
  (at - @place.at).rotate(direction(-@place.angle)) / vec2(@place.apparent_face(), 1)
}

fn Sprite.at_home(self, at: Vec2) -> Vec2 {
  @home.at + (@on_stone(at) * vec2(@home.apparent_face(), 1)).rotate(direction(@home.angle))
}

pub fn Sprite.color_at(self, at: Vec2, air: Air) -> Rgba? {
  // The grain belongs to the stone, and turns with it.
  grain = @on_stone(at) + @seed * 40
  mottle = clouds(grain * 11)
  relief = @relief(at, (mottle - 0.5) * 0.03)
  if relief.distance > air.pixel { return none }

  speckle = noise(grain * 85)
  bedding = noise(grain * vec2(3, 45))
  bare = @color * (0.62 + mottle * 0.42 + speckle * 0.16 + bedding * 0.2)
  toward_light = vec2((air.sun.x - 5) * 0.13 * (1 - air.night), 0.85)
  exposure = 0.42 + relief.lean.dot(toward_light) * 0.8
  rim = 1 - smoothstep(-0.006 - air.pixel * 0.6, 0, relief.distance) * 0.5
  lit = air.light_at(at, @overgrown(bare, @at_home(at), relief), exposure)
  (lit * rim).with_alpha(air.coverage(relief.distance) * @opacity)
}

// Lichen comes first, in spots. Moss then spreads from the joints, and from one stone to the next.
fn Sprite.overgrown(self, bare: Rgb, at: Vec2, relief: Relief) -> Rgb {
  tufts = noise(at * 70)
  spots = smoothstep(0, 0.03, clouds(at * 15 + @seed * 9) - 0.95 + smoothstep(0, 0.3, @moss) * 0.23)
  lichen = rgb(0.5, 0.54, 0.42).mix(rgb(0.62, 0.4, 0.08), smoothstep(0.7, 0.8, @seed))
  damp = exp(relief.distance * 22) * (0.2 + relief.outward.y * 0.14)
    + clouds(at * 4.5) * 0.9
    + tufts * 0.12
  cover = smoothstep(0, 0.09, damp - 1.04 + @moss * 0.6) * smoothstep(0, 0.08, @moss)
  green = rgb(0.045, 0.1, 0.015).mix(rgb(0.2, 0.29, 0.04), tufts * 0.5 + noise(at * 12) * 0.5)
  bare.mix(lichen, spots * 0.7).mix(green, cover * 0.92)
}

// How near a stone is, in red, and which way it lies, in green and blue. These are added up for all
// the stones. In a joint the directions cancel out, and in the open air they don't.
pub fn Sprite.shade_at(self, at: Vec2) -> Rgba {
  var away = vec2(9, 9)
  for k in 0..most_corners {
    (edge, offset) = (@corners[(k + 1) % most_corners] - @corners[k], at - @corners[k])
    from_edge = offset - edge * saturate(offset.dot(edge) / max(edge.length_squared(), 1e-8))
    if from_edge.length_squared() < away.length_squared() { away = from_edge }
  }

  outward = away.normalize_or_zero()
  rgba(1, outward.x, outward.y, 0) * saturate(1 - away.length() / margin)
}
