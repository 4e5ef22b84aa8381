// Where a stone appears. Unlike a pose, this changes smoothly, and the rules never see it.
import math { tau }
import shading { Vec2, direction, exp, mix, modulo, vec2 }
import ../rules/pose { Pose }
import ../rules/shape { Point, point }

// `at` is in meters. `face` goes from 1 to -1 as the stone is flipped.
pub data Placement { at: Vec2, angle: F32 = 0, face: F32 = 1 }

pub fn meters(at: Point) -> Vec2 { vec2(F32(at.x), F32(at.y)) / 1000 }

pub fn millimeters(at: Vec2) -> Point {
  rounded = (at * 1000).map(shading.round)
  point(rounded.x.to_int_clamped(-50_000, 50_000), rounded.y.to_int_clamped(-50_000, 50_000))
}

pub fn Placement.of_pose(posed: Pose) -> Placement {
  Placement {
    at: meters(point(posed.x, posed.y)),
    angle: F32(pose.radians(posed.angle)),
    face: if posed.is_flipped { -1 } else { 1 },
  }
}

// Where one of the stone's corners appears.
pub fn Placement.locate(self, corner: Point) -> Vec2 {
  @at + (meters(corner) * vec2(@apparent_face(), 1)).rotate(direction(@angle))
}

// Which of the stone's points appears at a place. This undoes `locate`.
pub fn Placement.point_under(self, at: Vec2) -> Point {
  millimeters((at - @at).rotate(direction(-@angle)) / vec2(@apparent_face(), 1))
}

// A stone has depth, so it never looks thinner than this while it's being flipped.
pub fn Placement.apparent_face(self) -> F32 {
  if @face < 0 { min(@face, -0.45) } else { max(@face, 0.45) }
}

// Goes part of the way to a goal, turning the shorter way round.
pub fn Placement.glide(edit self, goal: Placement, rate: F32, seconds: F32) {
  share = 1 - exp(-rate * seconds)
  @at = @at.mix(goal.at, share)
  @angle += (modulo(goal.angle - @angle + tau / 2, tau) - tau / 2) * share
  @face = mix(@face, goal.face, share)
}
