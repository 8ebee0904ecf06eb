import vectors { vec2, vec3 }
import ./samples { built, level_cut_of_cube }

test "a cube's silhouette is a square from the front, and a hexagon from above a corner" {
  corners = level_cut_of_cube().solid.corners
  expect View(0, 0).silhouette(corners).size == 4
  expect View(25, 30).silhouette(corners).size == 6
}

test "a view is refused if it hides the cut, gives it away or muddles the solid" {
  cut = level_cut_of_cube()
  expect View(25, 30).shows_clearly(cut)
  expect not View(10, 30).shows_clearly(cut)
  expect not View(60, 30).shows_clearly(cut)
  expect not View(25, 2).shows_clearly(cut)   // The side faces are edge on.
  expect not View(35, 45).shows_clearly(cut)  // The nearest corner hides the farthest.
}

test "a view is refused if it leaves a side of the cut too short to see" {
  // The two cuts differ only in size, so nothing else about the picture can tell them apart.
  pyramid = built(:square_pyramid)
  expect View(25, 25).shows_clearly(Cut(pyramid, Plane(0, 0, 0.6)))
  expect not View(25, 25).shows_clearly(Cut(pyramid, Plane(0, 0, 0.7)))
}

// "Level", "upright" and "from the front" only mean something if the solid stands as it's drawn.
test "a view is from above, and keeps up up and right right" {
  (right, front, up) = (vec3(1.0, 0.0, 0.0), vec3(0.0, -1.0, 0.0), vec3(0.0, 0.0, 1.0))
  view = View(30, 0)
  expect (view.project(right) - vec2(1.0, 0.0)).length() < flat.rounding
  expect (view.project(front) - vec2(0.0, -0.5)).length() < flat.rounding
  expect (view.project(up) - vec2(0.0, F64(0.75).sqrt())).length() < flat.rounding
  expect view.facing(front) > 0.0 and view.facing(up) > 0.0
  expect View(30, 40).facing(right) > 0.0
}
