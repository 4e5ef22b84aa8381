import ../rules/samples { block, resting }

fn plank() -> Shape { block(-250, -50, 500, 100) }

// Two blocks that meet at x = 0, of which the right one is lower by `drop`.
fn step_down(drop: Int) -> List<Bearing> {
  [resting(-400, 0, 399, 200), resting(1, 0, 400, 200 - drop)]
}

test "a stone that's brought down askew rocks flat onto the ground" {
  seat = rocked(plank(), Pose { angle: each(-60, -13, 0, 45), y: 900 }, []) else panic("no seat")
  expect seat.pose.angle.abs() <= 8
  expect seat.stone.right.x - seat.stone.left.x >= 498
  expect seat.is_allowed(plank(), [])
}

test "a stone that overhangs a small step tips until its far end lands" {
  seat = rocked(plank(), Pose { x: 100 }, step_down(30)) else panic("no seat")
  expect -60 < seat.pose.angle < -35
  expect seat.stone.left.x == -1 and seat.stone.right.x > 330
  expect seat.is_allowed(plank(), step_down(30))
}

test "a near miss gets a wedge under its loose end, and stays level" {
  seat = wedged(plank(), Pose { x: 100 }, step_down(30)) else panic("no seat")
  wedge = seat.wedge else panic("no wedge")
  expect seat.pose.angle == 0
  expect wedge.shape.center_x() > 200
  expect wedge.shape.bounds().left <= seat.stone.right.x <= wedge.shape.bounds().right
  expect seat.is_allowed(plank(), step_down(30))
}

test "a stone that's steady gets no wedge" {
  expect wedged(plank(), Pose { x: -100 }, step_down(30)) is none
}

test "nothing saves a stone that overhangs a high step" {
  expect rocked(plank(), Pose { x: 100 }, step_down(150)) is none
  expect wedged(plank(), Pose { x: 100 }, step_down(150)) is none
}

test "a steep face is no support" {
  peak = Shape { corners: [point(0, 0), point(1000, 0), point(1000, 1000)] }
  bed = [Bearing { shape: peak, left: point(0, 0), right: point(1000, 0) }]
  lying = lowered(plank(), Pose { angle: 450, x: 500 }, bed).applied_to(plank())
  expect contact.supports(lying, bed).is_empty()
}

test "a sharp corner is as good a support as a blunt one" {
  leaning = Shape { corners: [point(-120, -50), point(80, -50), point(120, 50), point(-80, 50)] }
  seat = rocked(leaning, Pose {}, []) else panic("no seat")
  expect seat.stone.left.x == -117 and seat.stone.right.x == 80
}
