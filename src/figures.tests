import ./samples { level_cut_of_cube, mixed }

test "a sliced cube shows three hidden edges, and two sides of the cut in front" {
  picture = sliced(level_cut_of_cube(), View(25, 30), vec2(0.0, 0.0), vec2(9.0, 9.0)).into_text()
  expect picture.count("'hidden'") == 3
  expect picture.count("'cut'") == 2 and picture.count("'cut behind'") == 2

  // Two walls are below the sheet, and two walls and the top are above it.
  (before_sheet, some(after_sheet)) = picture.cut_text("'sheet'") else panic("there's a sheet")
  expect before_sheet.count("'face'") == 2 and after_sheet.count("'face'") == 3
}

test "a cube pulled apart shows two boxes and one cut face" {
  picture =
    pulled_apart(level_cut_of_cube(), View(25, 30), vec2(0.0, 0.0), vec2(9.0, 9.0)).into_text()
  expect picture.count("'cap'") == 1 and picture.count("'face'") == 5
  expect picture.count("'hidden'") == 6 and picture.count("'guide'") == 4
}

test "the lifted piece hides none of the cut" (seed: Int) {
  question = mixed(seed, 3).item(seed.floor_mod(3)).question
  lifted = question.view.silhouette(lifted_clear(question.cut, question.view).corners())
  expect not flat.overlap(lifted, question.view.silhouette(question.cut.corners()))
}
