// A row of cells as runs. A run is 16 bits: its length less one in the top 12, and its level in the
// bottom 4.
import ./grid { max_cells_across }
import ./rate_table { Level }

// The cells that the runs stand for.
pub spec fn cells_of(runs: [u16]) -> [Level] {
  claim result.size >= runs.size

  last = runs.last() else return []
  cells_of(runs[..runs.size - 1]) + range_list(0, Int(last) / 16 + 1).map(_ => Level(last % 16))
}

pub fn from_row(row: [Level]) -> List<u16> {
  require row.size <= max_cells_across
  claim cells_of(result) == row

  var runs = List<u16>(), start = 0
  while start < row.size {
    var end = start + 1
    while end < row.size and row[end] == row[start] { end += 1 }

    runs.push(u16((end - start - 1) * 16 + row[start]))
    start = end
  }

  runs
}

// Returns none unless the runs cover exactly this many columns.
pub fn to_row(runs: [u16], columns: Size) -> List<Level>? {
  claim (result is not none) == (cells_of(runs).size == columns)
  claim if result is some(row) { row == cells_of(runs) }

  var row = List<Level>()
  for done, run in runs {
    invariant row == cells_of(runs[..done])

    length = Int(run) / 16 + 1
    if row.size + length > columns { return none }
    row.grow_by(length, Level(run % 16))
  }

  if row.size == columns { row } else { none }
}

test "runs, worked by hand" {
  expect from_row([0, 0, 0, 15, 2, 2]) == [0x0020, 0x000f, 0x0012]
  expect from_row(List.filled(4096, Level(15))) == [0xffff]
}

test "runs have to fill the row exactly" {
  expect to_row([0x0021, 0x0002], 4) == [1, 1, 1, 2]
  expect to_row([0x0021, 0x0002], each(3, 5)) is none
}
