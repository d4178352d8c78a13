// The shapes of the plan's JSON, as it's written. README.md describes its fields.
import json { Json }
import ./advice { Rate }
import ./geometry { Metres, Point }
import ./numeral { Numeral, Rounded }
import ./rate_map { BagSize, ProductName }
import ./rate_table { RateCount, RateStep }

pub type TramlineCoordinate = Metres
  where -20_000_000 <= it <= 20_000_000, "must be within 20,000,000 metres of zero"

type CellSide = Metres where 0.01 <= it <= 655.35, "must be 0.01 to 655.35 metres"

// An outline's coordinates are kept as they're written, since they may have any number of decimals.
pub type Measure = Numeral
  where numeral.round(it) is not none, "must be within 20,000,000 metres of zero"

pub type Corners = List<(Measure, Measure)>

pub type TramlineEntry = List<(TramlineCoordinate, TramlineCoordinate)>
  where it.size == 2 and it[0] != it[1], "must be two different points"

// `excluded` has no default, so that a plan can't leave its strips out by accident.
pub data PlanEntry {
  cell_size: CellSide,
  rate_count: RateCount,
  tramline: TramlineEntry?,
  products: List<ProductEntry>,
  zones: List<ZoneEntry>,
  excluded: List<StripEntry>,
}

pub PlanEntry is Json { null_is_none = false }

pub data ProductEntry {
  name: ProductName,
  max_rate: Rate,
  rate_step: RateStep = 1,
  bag_kg: BagSize = 1,
}

pub data ZoneEntry { name: Text?, rates: Map<Text, Rate>, outline: Corners }
pub data StripEntry { name: Text?, outline: Corners }

pub fn nearest_point(corner: (Measure, Measure)) -> Point {
  Point { x: rounded(corner.0).cm, y: rounded(corner.1).cm }
}

// Whether any of the coordinates isn't a whole centimetre.
pub fn is_rounded(corners: [(Measure, Measure)]) -> Bool {
  corners.any(((x, y)) => not rounded(x).is_exact or not rounded(y).is_exact)
}

pub fn rounded(measure: Measure) -> Rounded {
  numeral.round(measure) else panic("its type says so")
}

// Names a zone or a strip in a message.
pub fn label(list: Str, index: Int, name: Text?) -> Text {
  if name is some(given) { "{list}[{index}] {json.quote(given)}" } else { "{list}[{index}]" }
}
