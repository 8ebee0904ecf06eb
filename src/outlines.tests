fn polygon(pairs: [(F64, F64)]) -> List<Point> { pairs.map(((x, y)) => vec2(x, y)) }

fn rectangle(length: F64) -> List<Point> {
  polygon([(0.0, 0.0), (length, 0.0), (length, 1.0), (0.0, 1.0)])
}

fn alike(a: [Point], b: [Point]) -> Bool {
  (some(first), some(second)) = (Outline.of(a), Outline.of(b)) else panic("both are readable")
  first.looks_like(second)
}

test "a lopsided outline has the standard width, and rests on its longest side" {
  outline = Outline.of(polygon([(1.0, 1.0), (5.0, 1.0), (1.0, 4.0)]))
  expect outline?.corners
    == [Corner { x: 640, y: 480 }, Corner { x: 0, y: 0 }, Corner { x: 1000, y: 0 }]
}

test "a symmetric outline stands upright" {
  outline = Outline.of(polygon([(0.0, 0.0), (24.0, -7.0), (24.0, 7.0)]))
  expect outline?.corners
    == [Corner { x: 280, y: 960 }, Corner { x: 0, y: 0 }, Corner { x: 560, y: 0 }]
}

test "short sides, flat corners, dents and shapes with no area are refused" {
  expect Outline.of(rectangle(6.0)) is not none
  expect Outline.of(rectangle(6.3)) is none
  expect Outline.of(polygon([(0.0, 0.0), (2.0, 0.0), (1.0, 0.13)])) is not none
  expect Outline.of(polygon([(0.0, 0.0), (2.0, 0.0), (1.0, 0.11)])) is none
  expect Outline.of(polygon([(0.0, 0.0), (1.0, 0.5), (2.0, 0.0), (1.0, 2.0)])) is none
  expect Outline.of(polygon([(1.0, 1.0), (1.0, 1.0), (1.0, 1.0)])) is none
  expect Outline.of([]) is none
}

test "a turned, flipped, moved or resized copy looks alike" (
  pairs: [(u8, u8); 6],
  degrees: u16,
  zoom: u8,
  first: u8,
  is_flipped: Bool,
) {
  // Nudging a hexagon's corners gives lopsided shapes that are nearly always readable.
  hexagon = flat.regular(6, 400.0)
  original = flat.hull(List.filled_by(3 + Int(first) % 4, at => {
    hexagon[at] + vec2(F64(pairs[at].0), F64(pairs[at].1))
  }))

  if Outline.of(original) is none { return }
  angle = F64(degrees).to_radians()
  moved = flat.hull(original.map(point => {
    mirrored = if is_flipped { vec2(-point.x, point.y) } else { point }
    mirrored.rotate(vec2(angle.cos(), angle.sin())) * (0.5 + F64(zoom)) + vec2(3.0, -70.0)
  }))

  // Rounding to the grid can tip a shape that was only just readable.
  if Outline.of(moved) is not none { expect alike(original, moved) and alike(moved, original) }
}

test "shapes that differ plainly are told apart, and near misses aren't" {
  rhombus = polygon([(0.0, 0.0), (1.0, 0.0), (1.5, 0.866), (0.5, 0.866)])
  expect not alike(rectangle(1.0), rhombus)
  expect not alike(rectangle(1.0), rectangle(1.6))
  expect not alike(flat.regular(5, 1.0), flat.regular(6, 1.0))
  expect alike(rectangle(1.0), rectangle(1.45))
  expect alike(rectangle(2.0), rectangle(0.5))
}
