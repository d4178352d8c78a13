// Finds the zones that later ones hide.
import ./geometry { Outline, max_coordinate }
import ./sweep { Sweep }

// Returns, for each outline, whether the later ones cover more than 99% of its area. They have to
// be as the plan draws them, and not turned.
pub fn find_hidden(outlines: [Outline]) -> List<Bool> {
  showing = areas_showing(outlines)
  List.filled_by(outlines.size, i => {
    showing[i] < 0.01 * area_at_most(outlines[i])
      and showing[i] < 0.01 * areas_showing(outlines[i..i + 1])[0]
  })
}

// The shoelace formula saves most outlines a sweep, but counts ground each time it's wound around.
fn area_at_most(outline: Outline) -> F64 {
  F64(outline.edges.sum(edge => edge.side_of(0, 0)).abs()) / 2.0
}

// Returns the area of each outline that no later one covers, in square centimetres.
fn areas_showing(outlines: [Outline]) -> List<F64> {
  var sweep = Sweep(outlines, outline => outline), areas = List.filled(outlines.size, 0.0)
  sweep.advance(max_coordinate, trapezoid => { areas[trapezoid.outline] += trapezoid.area() })
  areas
}
