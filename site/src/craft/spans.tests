test "a place is free just when it's in the span and isn't taken" (ends: List<(u8, u8)>, x: u8) {
  taken = ends.map(((left, width)) => Span { left, right: Int(left) + width / 8 })
  parts = free_parts(Span { left: 50, right: 200 }, taken)
  is_free = 50 <= x < 200 and not taken.any(span => span.left <= x < span.right)
  expect parts.any(part => part.left <= x < part.right) == is_free
}
