// Finds what looks wrong in a plan, but doesn't stop it from being used.
import ./advice { Rate }
import ./exclusion
import ./frame { Frame, Strip }
import ./geometry { Outline }
import ./hiding
import ./plan_entry { PlanEntry, StripEntry, label }

// Returns the warnings in the order that the farmer is promised. The plan has to have been checked.
// `drawn` has the zones' outlines before they're turned, and the strips are in the frame.
pub fn find(entry: PlanEntry, drawn: [Outline], strips: [Strip], frame: Frame) -> List<Text> {
  capped_rate_warnings(entry)
    + idle_strip_warnings(entry.excluded, strips, frame)
    + hidden_zone_warnings(entry, drawn)
}

fn capped_rate_warnings(entry: PlanEntry) -> List<Text> {
  // With a ProductName for its key, every name that's looked up would be checked as one.
  var max_rates = Map<Text, Rate>()
  for product in entry.products { max_rates[product.name] = product.max_rate }

  lowest_max = max_rates.values().min() else panic("a plan has a product")
  var warnings = List<Text>()
  for index, zone in entry.zones {
    for name, rate in zone.rates {
      if rate <= lowest_max { continue }  // That saves looking up most rates' products.
      max_rate = max_rates.get(name) else panic("a zone only rates the plan's products")
      if rate > max_rate {
        place = label("zones", index, zone.name)
        warnings.push("{place}: {rate} kg/ha of {name} is capped at {max_rate}")
      }
    }
  }

  warnings
}

fn idle_strip_warnings(entries: [StripEntry], strips: [Strip], frame: Frame) -> List<Text> {
  require entries.size == strips.size

  // There's a line for each strip that excludes no cell, in order, and for no other.
  spec idle = range_list(0, strips.size).filter(i => exclusion.is_idle(strips[i], frame))
  claim result.size == idle.size
  claim every at, index in idle { result[at] == idle_strip_warning(index, entries[index].name) }

  var found = List<Size>()
  for index, strip in strips {
    invariant found == range_list(0, index).filter(i => exclusion.is_idle(strips[i], frame))

    if not exclusion.blocks_a_cell(strip, frame) { found.push(index) }
  }

  found.map(index => idle_strip_warning(index, entries[index].name))
}

fn idle_strip_warning(index: Int, name: Text?) -> Text {
  "{label("excluded", index, name)}: it's outside the grid, so it protects nothing"
}

fn hidden_zone_warnings(entry: PlanEntry, outlines: [Outline]) -> List<Text> {
  // Going zone by zone only fetches each one's rates from memory once.
  var zones_rating = entry.products.map(_ => List<Int>())
  for index, zone in entry.zones {
    for at, product in entry.products {
      if zone.rates.has(product.name) { zones_rating[at].push(index) }
    }
  }

  // Products that the same zones rate, as they often do, share one sweep.
  var sweeps = Map<List<Int>, List<Bool>>(), hidden = Set<(Int, Text)>()
  var has_hidden_rate = List.filled(entry.zones.size, false)
  for at, product in entry.products {
    rated = zones_rating[at]
    found = sweeps.get_or_insert_by(rated, () => {
      if rated.size == outlines.size { return hiding.find_hidden(outlines) }  // That needs no copy.
      hiding.find_hidden(rated.map(i => outlines[i]))
    })

    for i, index in rated {
      if not found[i] { continue }
      _ = hidden.add((index, product.name))
      has_hidden_rate[index] = true
    }
  }

  var warnings = List<Text>()
  for index, zone in entry.zones {
    if not has_hidden_rate[index] { continue }  // That saves looking up most zones' rates.
    for name, _ in zone.rates {
      if hidden.has((index, name)) {
        warnings.push("{label("zones", index, zone.name)}: later zones hide its rate for {name}")
      }
    }
  }

  warnings
}
