import vectors { vec2 }

// A cut can start at any corner and be turned any way, so all of those have to agree.
fn name_of(corners: [(Int, Int)]) -> Text {
  polygon = corners.map(((x, y)) => vec2(F64(x), F64(y)))
  name = polygon_name(polygon)
  for start in 0..polygon.size {
    turned = (polygon[start..] + polygon[..start]).map(corner => corner.rotate(vec2(0.6, 0.8)))
    expect polygon_name(turned) == name
  }

  name
}

expect polygon_name(flat.regular(3, 1.0)) == "equilateral triangle"
expect name_of([(0, 0), (2, 0), (1, 5)]) == "isosceles triangle"
expect name_of([(0, 0), (4, 0), (1, 5)]) == "scalene triangle"
expect polygon_name(flat.regular(4, 1.0)) == "square"
expect name_of([(0, 0), (100, 0), (100, 99), (0, 99)]) == "rectangle"
expect name_of([(0, 0), (5, 0), (8, 4), (3, 4)]) == "rhombus"
expect name_of([(0, 0), (6, 0), (9, 4), (3, 4)]) == "parallelogram"
expect name_of([(0, 0), (6, 0), (4, 4), (3, 4)]) == "trapezoid"
expect name_of([(0, 0), (1, 3), (0, 4), (-1, 3)]) == "kite"
expect name_of([(0, 0), (6, 0), (5, 4), (1, 2)]) == "quadrilateral"
expect name_of([(0, 0), (6, 0), (6, 5), (3, 9), (0, 5)]) == "pentagon"
expect polygon_name(flat.regular(6, 1.0)) == "regular hexagon"
expect polygon_name(flat.regular(9, 1.0)) == "regular 9-sided polygon"
expect polygon_name(flat.regular(5, 1.0)) == "regular pentagon"
expect polygon_name(flat.regular(7, 1.0)) == "regular heptagon"
expect polygon_name(flat.regular(8, 1.0)) == "regular octagon"

test "equal sides or equal angles alone don't make a polygon regular" {
  expect name_of([(0, 0), (5, 0), (8, 4), (5, 8), (0, 8), (-3, 4)]) == "hexagon"
  expect name_of([(1, 0), (4, 0), (5, 1), (5, 4), (4, 5), (1, 5), (0, 4), (0, 1)]) == "octagon"
}

test "a near miss doesn't earn a name" {
  expect name_of([(0, 0), (2001, 0), (1000, 5000)]) == "scalene triangle"
  expect name_of([(0, 0), (6000, 0), (6000, 4000), (1, 4000)]) == "trapezoid"
  expect name_of([(0, 0), (6000, 0), (4000, 4001), (3000, 4000)]) == "quadrilateral"
  expect name_of([(0, 0), (5, 0), (8, 4), (1, 6)]) == "quadrilateral"  // Only two sides are equal.
}
