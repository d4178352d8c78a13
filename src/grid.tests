import ./shapes { line, outline, rectangle, turned, upright }

test "the grid starts at the south-west corner, and a part of a cell takes a whole one" {
  expect Grid.covering([rectangle(-50, 20, 0, 40), rectangle(0, 10, 51, 30)], 10)
    == Grid { place: upright(-50, 10), cell_size: 10, columns: 11, rows: 3 }
}

test "there's no grid for no outlines, or with more cells across than the file holds" {
  expect Grid.covering([], 10) is none
  expect Grid.covering([rectangle(0, 0, 40_960, 40_960)], 10) is not none
  expect Grid.covering([rectangle(0, 0, 40_961, 10)], 10) is none
  expect Grid.covering([rectangle(0, 0, 10, 40_961)], 10) is none
}

test "a turned grid is the smallest block of its tramline's cells, and needn't hold A" {
  way = line((0, 0), (1, 0))
  expect Grid.covering([rectangle(30, -35, 60, -15)], 1, way)
    == Grid { place: turned((0, 0), (1, 0), 3, -3), cell_size: 1, columns: 3, rows: 2 }
  expect Grid.covering([rectangle(29, -36, 61, -14)], 1, way)
    == Grid { place: turned((0, 0), (1, 0), 2, -4), cell_size: 1, columns: 5, rows: 4 }
}

test "the limit is on the turned grid, whose cells don't start at the zones" {
  way = line((0, 0), (1, 0))
  expect Grid.covering([rectangle(0, 5, 40_960, 40_965)], 1, way) is not none
  expect Grid.covering([rectangle(1, 5, 40_961, 15)], 1, way) is none
  expect Grid.covering([rectangle(0, 0, 10, 40_960)], 1, way) is none
}

test "a sliver that's rounded onto the line between two rows still gets a row" {
  way = line((0, 0), (1000, 1))
  sliver = tramline.view(outline([(0, 1), (1000, 2), (1, 1)]), way)
  expect sliver.edges.all(edge => edge.from.y == 10)
  expect Grid.covering([sliver], 2, way)
    == Grid { place: turned((0, 0), (1000, 1), 0, 1), cell_size: 2, columns: 500, rows: 1 }
}
