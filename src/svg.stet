// Draws polygons and lines on a page.
import markup
import vectors { vec2 }
import ./flat { Point }

// Maps a drawing, whose y axis points up, to the page, whose y axis points down.
pub type Canvas { drawing_middle: Point, page_middle: Point, scale: F64 }

// Centers the points on `middle`.
pub fn Canvas.at_scale(points: [Point], middle: Point, scale: F64) -> Canvas {
  Canvas { drawing_middle: flat.bounds(points).0, page_middle: middle, scale }
}

// Centers the points on `middle`, as large as will fit in `room`.
pub fn Canvas.fitting(points: [Point], middle: Point, room: Point) -> Canvas {
  (_, size) = flat.bounds(points)
  Canvas.at_scale(points, middle, min(room.x / size.x, room.y / size.y))
}

pub fn Canvas.polygon(self, class: Str, fill: Str, corners: [Point]) -> Html {
  "<polygon class='{class}' fill='{fill}' points='{@coordinates(corners)}'/>\n"
}

pub fn Canvas.line(self, class: Str, from: Point, to: Point) -> Html {
  "<polyline class='{class}' points='{@coordinates([from, to])}'/>\n"
}

pub fn Canvas.dot(self, class: Str, point: Point) -> Html {
  placed = @place(point)
  "<circle class='{class}' cx='{placed.x.to_fixed(1)}' cy='{placed.y.to_fixed(1)}' r='2.3'/>\n"
}

fn Canvas.place(self, point: Point) -> Point {
  @page_middle + (point - @drawing_middle).times(vec2(@scale, -@scale))
}

fn Canvas.coordinates(self, points: [Point]) -> Text {
  points.map(point => @place(point)).map(it => "{it.x.to_fixed(1)},{it.y.to_fixed(1)}").join(" ")
}

test "a drawing is centered, scaled to fit and turned right side up" {
  triangle = [vec2(0.0, 0.0), vec2(2.0, 0.0), vec2(0.0, 1.0)]
  canvas = Canvas.fitting(triangle, vec2(50.0, 50.0), vec2(100.0, 100.0))
  expect canvas.polygon("face", "red", triangle).text()
    == "<polygon class='face' fill='red' points='0.0,75.0 100.0,75.0 0.0,25.0'/>\n"
}
