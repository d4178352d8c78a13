// Outlines for the tests of other modules.
import ./geometry { Outline, Point }

pub fn outline(corners: [(Int, Int)]) -> Outline {
  Outline(corners.map(((x, y)) => Point { x, y }))
}

pub fn rectangle(west: Int, south: Int, east: Int, north: Int) -> Outline {
  outline([(west, south), (east, south), (east, north), (west, north)])
}
