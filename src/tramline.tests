import ./geometry { max_coordinate }
import ./shapes { line }

test "a point is measured ahead of A and to the driver's left, in millimetres" {
  point = Point { x: 13, y: 21 }
  expect line((10, 20), (11, 20)).turn(point) == Point { x: 30, y: 10 }
  expect line((10, 20), (10, 99)).turn(point) == Point { x: 10, y: -30 }
  expect line((10, 20), (-5, 20)).turn(point) == Point { x: -30, y: -10 }
  expect line((10, 20), (10, 19)).turn(point) == Point { x: -10, y: 30 }
  expect line((10, 20), (14, 23)).turn(point) == Point { x: 30, y: -10 }
  expect line((10, 20), (11, 21)).turn(point) == Point { x: 28, y: -14 }
}

test "the furthest points are as exact, with the shortest tramline or the longest" {
  // The diagonal is 56,568,542,494.92 mm long.
  n = max_coordinate
  diagonal = line((-n, -n), each((1 - n, 1 - n), (n, n)))
  expect diagonal.turn(Point { x: n, y: n }) == Point { x: 56_568_542_495, y: 0 }
  expect diagonal.turn_back(56_568_542_495, 0) == (n, n)
}

test "turning back finds the nearest centimetre, however near to a half it is" {
  // Half a centimetre across this line is less than that northward, by 3 parts in 10²⁰.
  n = max_coordinate
  expect line((-n, 0), (n, 1)).turn_back(0, each(5, -5)) == (-n, 0)
  expect line((-n, 0), (n, 1)).turn_back(0, -6) == (-n, -1)
}

test "turning agrees with sines and cosines, and can be undone" (way: Tramline, site: Site) {
  turned = way.turn(Point { x: site.east, y: site.north })
  angle = F64(way.north()).atan2(F64(way.east()))
  (east, north) = (10.0 * F64(site.east - way.a.east), 10.0 * F64(site.north - way.a.north))
  expect (east * angle.cos() + north * angle.sin() - F64(turned.x)).abs() < 0.501
  expect (north * angle.cos() - east * angle.sin() - F64(turned.y)).abs() < 0.501
  expect way.turn_back(turned.x, turned.y) == (Int(site.east), Int(site.north))
}
