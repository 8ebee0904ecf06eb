import random
import ./catalog { Kind }
import ./planes { Plane }

fn level_cut_of_cube() -> Cut {
  var rng = random.new(1)
  Cut(Kind.cube.build(edit rng), Plane(0, 0, 0.1))
}

test "a sliced cube shows three hidden edges, and two sides of the cut in front" {
  picture = sliced(level_cut_of_cube(), View(25, 30), vec2(0.0, 0.0), vec2(9.0, 9.0)).into_text()
  expect picture.count("'hidden'") == 3
  expect picture.count("'cut'") == 2 and picture.count("'cut behind'") == 2

  // Two walls are below the sheet, and two walls and the top are above it.
  (before_sheet, some(after_sheet)) = picture.cut_text("'sheet'") else panic("there's a sheet")
  expect before_sheet.count("'face'") == 2 and after_sheet.count("'face'") == 3
}
