import vectors { vec2 }

fn name_of(corners: [(Int, Int)]) -> Text {
  polygon_name(corners.map(((x, y)) => vec2(F64(x), F64(y))))
}

expect polygon_name(flat.regular(3, 1.0)) == "equilateral triangle"
expect name_of([(0, 0), (2, 0), (1, 5)]) == "isosceles triangle"
expect name_of([(0, 0), (4, 0), (1, 5)]) == "scalene triangle"
expect polygon_name(flat.regular(4, 1.0)) == "square"
expect name_of([(0, 0), (100, 0), (100, 99), (0, 99)]) == "rectangle"
expect name_of([(0, 0), (5, 0), (8, 4), (3, 4)]) == "rhombus"
expect name_of([(0, 0), (6, 0), (9, 4), (3, 4)]) == "parallelogram"
expect name_of([(0, 0), (6, 0), (4, 4), (3, 4)]) == "trapezoid"
expect name_of([(0, 0), (1, 3), (0, 4), (-1, 3)]) == "kite"
expect name_of([(0, 0), (6, 0), (5, 4), (1, 2)]) == "quadrilateral"
expect name_of([(0, 0), (6, 0), (6, 5), (3, 9), (0, 5)]) == "pentagon"
expect polygon_name(flat.regular(6, 1.0)) == "regular hexagon"
expect polygon_name(flat.regular(9, 1.0)) == "regular 9-sided polygon"
