import ./shapes { rectangle, upright }

test "the grid starts at the south-west corner, and a part of a cell takes a whole one" {
  expect Grid.covering([rectangle(-50, 20, 0, 40), rectangle(0, 10, 51, 30)], 10)
    == Grid { place: upright(-50, 10), cell_size: 10, columns: 11, rows: 3 }
}

test "there's no grid for no outlines, or with more cells across than the file holds" {
  expect Grid.covering([], 10) is none
  expect Grid.covering([rectangle(0, 0, 40_960, 40_960)], 10) is not none
  expect Grid.covering([rectangle(0, 0, 40_961, 10)], 10) is none
  expect Grid.covering([rectangle(0, 0, 10, 40_961)], 10) is none
}
