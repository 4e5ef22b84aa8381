import ../life/world { World }

test "each piece of the structure has one sprite, whose corners are within a millimeter of its own" {
  yard = World(7).yard
  (sprites, pieces) = (laid(yard, 0.0), yard.works.structure.pieces)
  expect sprites.size == pieces.size and yard.works.wedge_count() > 0
  for k, sprite in sprites {
    corners = pieces[k].shape.corners.map(meters)
    expect corners.all(corner => sprite.corners.any(drawn => (drawn - corner).length() < 0.001))
    expect sprite.corners.all(drawn => corners.any(corner => (drawn - corner).length() < 0.001))
  }
}
