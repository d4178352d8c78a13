// Why a strip that was read is one that the claims about the ground apply to.
part of plan_file

spec fn drawing(spots: [Spot], corners: [(Measure, Measure)], scale: Int) -> Drawing {
  Drawing {
    corners: spots,
    scale,
    nearest: corners.map(corner => nearest_point(corner)),
    is_rounded: exclusion.is_rounded(spots),
  }
}

proof fn strip_is_seen(
  strip: Strip,
  spots: [Spot],
  corners: [(Measure, Measure)],
  scale: Int,
  grid: Grid,
) {
  require is_strip_for(strip, corners, grid), are_written(spots, corners, scale)
  claim exclusion.is_seen_as(strip, drawing(spots, corners, scale), grid)

  prove every i, spot in spots {
    is_rounding(rounded(corners[i].0), spot.x, scale)
      and is_rounding(rounded(corners[i].1), spot.y, scale)
  } by {
    measure_is_rounded(corners[i].0, spot.x, scale)
    measure_is_rounded(corners[i].1, spot.y, scale)
  }

  prove (any corner in corners { not is_whole(corner) }) == exclusion.is_rounded(spots)
}

// n / scale is within half a centimetre, and it's exact just if it's whole.
spec fn is_rounding(nearest: Rounded, n: Int, scale: Int) -> Bool {
  scale > 0
    and -scale <= 2 * (n - nearest.cm * scale) <= scale
    and nearest.is_exact == (n == nearest.cm * scale)
    and nearest.is_exact == (n % scale == 0)
}

proof fn measure_is_rounded(measure: Measure, n: Int, scale: Int) {
  require scale > 0, is_length(n, scale, measure)
  claim is_rounding(rounded(measure), n, scale)

  if numeral.length_of(measure) is some(length) {
    any_scale_rounds_alike(rounded(measure), length, n, scale)
  }
}

proof fn any_scale_rounds_alike(nearest: Rounded, length: Ratio, n: Int, scale: Int) {
  require scale > 0, numeral.is_rounding(nearest, length), n * length.bottom == length.top * scale
  claim is_rounding(nearest, n, scale)
}
