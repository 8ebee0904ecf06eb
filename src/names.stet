// What a geometry teacher would call a polygon.
import ./flat { Point, rounding }

// Gives the most specific name that's exactly true, so a shape that's nearly square is a rectangle.
pub fn polygon_name(polygon: [Point]) -> Text {
  sides = flat.sides(polygon).map(((from, to)) => to - from)
  has_equal_sides = sides.all(side => same_length(side, sides[0]))
  has_equal_angles =
    flat.sides(sides).all(((a, b)) => (turn(a, b) - turn(sides[0], sides[1])).abs() < rounding)

  match sides {
    [a, b, c] => {
      if has_equal_sides { return "equilateral triangle" }
      is_isosceles = same_length(a, b) or same_length(b, c) or same_length(c, a)
      if is_isosceles { "isosceles triangle" } else { "scalene triangle" }
    }
    [a, b, c, d] => {
      if has_equal_angles {
        return if has_equal_sides { "square" } else { "rectangle" }
      }

      if has_equal_sides { return "rhombus" }
      if are_parallel(a, c) and are_parallel(b, d) { return "parallelogram" }
      if are_parallel(a, c) or are_parallel(b, d) { return "trapezoid" }
      is_kite =
        (same_length(a, b) and same_length(c, d)) or (same_length(b, c) and same_length(d, a))
      if is_kite { "kite" } else { "quadrilateral" }
    }
    else => {
      noun = noun_for(sides.size)
      if has_equal_sides and has_equal_angles { "regular {noun}" } else { noun }
    }
  }
}

table noun_for(sides: Int) -> Text {
  5    => "pentagon"
  6    => "hexagon"
  7    => "heptagon"
  8    => "octagon"
  else => "{sides}-sided polygon"
}

fn same_length(a: Point, b: Point) -> Bool { (a.length() - b.length()).abs() < rounding }
fn are_parallel(a: Point, b: Point) -> Bool { a.cross(b).abs() < rounding }
fn turn(a: Point, b: Point) -> F64 { a.cross(b).atan2(a.dot(b)) }
