// Chooses the few rates that the spreader will be given. Of all the permitted tables, it finds one
// that misplaces the least fertilizer, counting too much and too little alike, and of those, one
// with the fewest rates.
import ./advice { Rate }

pub const max_rates = 16  // The file holds a place in the table in 4 bits.

pub type RateCount = Int where 2 <= it <= max_rates
pub type RateStep = Int where 1 <= it <= 65_535

// A place in a table.
pub type Level = u8 where it < max_rates

// What the farmer and the spreader permit. The count includes zero.
pub data Limits { max_rate: Rate, step: RateStep, count: RateCount }

// Returns the table in rising order. `demand[rate]` is how many cells were advised that rate.
pub fn choose(demand: [Int], limits: Limits) -> List<Rate> {
  claim 1 <= result.size <= limits.count and result[0] == 0
  claim every rate in result { rate <= limits.max_rate and Int(rate) % limits.step == 0 }

  permitted = List.filled_by(Int(limits.max_rate) / limits.step + 1, i => Rate(i * limits.step))
  picks = Search(demand, permitted).best_picks(limits.count - 1)
  var rates: List<Rate> = [0]
  for pick in picks { rates.push(permitted[pick]) }
  rates
}

// Returns the place of the rate that's nearest to the advice. A tie goes to the lower rate.
pub fn nearest(rates: [Rate], advised: Rate) -> Level {
  require 1 <= rates.size <= max_rates
  claim result < rates.size and is_nearest(rates[result], rates, advised)

  var best = 0
  for at, rate in rates {
    (gap, best_gap) = ((Int(rate) - advised).abs(), (Int(rates[best]) - advised).abs())
    if gap < best_gap or (gap == best_gap and rate < rates[best]) { best = at }
  }

  Level(best)
}

pub spec fn is_nearest(chosen: Rate, rates: [Rate], advised: Rate) -> Bool {
  every other in rates {
    (Int(chosen) - advised).abs() < (Int(other) - advised).abs()
      or ((Int(chosen) - advised).abs() == (Int(other) - advised).abs() and chosen <= other)
  }
}

// For each rate, how many cells were advised less than it, and the sum of their advice. An error is
// the sum, over some cells, of the distance from the advice to the rate that the cell gets.
type Search { permitted: [Rate], cells_below: List<Int>, advice_below: List<Int> }

// For each permitted rate, the best table of one size that ends with it: its error over the cells
// that were advised less, and the index of the rate before.
data Round { errors: List<Int>, previous: List<Size> }

const rate_count = 65_536

fn Search.new(demand: [Int], permitted: [Rate]) -> Search {
  var cells_below: List<Int> = [0], advice_below: List<Int> = [0]
  for rate in 0..rate_count {
    cells = if rate < demand.size { demand[rate] } else { 0 }
    cells_below.push(cells_below[rate] + cells)
    advice_below.push(advice_below[rate] + cells * rate)
  }

  Search { permitted, cells_below, advice_below }
}

// How much more the cells with advice in `from..to` were advised than they get at this rate.
fn Search.shortfall(self, from: Int, to: Int, rate: Rate) -> Int {
  @advice_below[to] - @advice_below[from] - (@cells_below[to] - @cells_below[from]) * rate
}

// The error of the cells between two neighbours in a table.
fn Search.error_between(self, low: Rate, high: Rate) -> Int {
  split = (Int(low) + high + 1) / 2
  @shortfall(low, split, low) - @shortfall(split, high, high)
}

// Returns the indexes of the best rates to add to zero, in rising order.
fn Search.best_picks(self, most: Int) -> List<Size> {
  require most >= 1
  claim result.size <= most

  size = @permitted.size
  var round = Round {
    errors: @permitted.map(rate => @error_between(0, rate)),
    previous: List.filled(size, 0),
  }

  var rounds = List<Round>(), least = @shortfall(0, rate_count, 0), highest: Size = 0
  while rounds.size < most {
    totals = List.filled_by(size, i => {
      round.errors[i] + @shortfall(@permitted[i], rate_count, @permitted[i])
    })

    best = totals.find_min_by(total => total) else panic("zero is always permitted")
    if totals[best] >= least { break }
    (least, highest) = (totals[best], best)
    rounds.push(round)
    round = @next_round(round)
  }

  var picks = List<Size>()
  for earlier in reverse rounds {
    picks.push(highest)
    highest = earlier.previous[highest]
  }

  picks.reversed()
}

// The best previous rate never falls as the last rate rises. So solving for the middle of a range
// divides the candidates between its halves, and a round takes n log n steps.
fn Search.next_round(self, round: Round) -> Round {
  size = @permitted.size
  var next = Round { errors: List.filled(size, 0), previous: List.filled(size, 0) }
  var pending: List<(Int, Int, Int, Int)> = [(0, size, 0, size - 1)]
  while pending.pop() is some((from, to, first_candidate, last_candidate)) {
    if from == to { continue }
    middle = (from + to) / 2
    var best = first_candidate, least = Int.max_value()
    for candidate in first_candidate..=min(last_candidate, middle) {
      error = round.errors[candidate] + @error_between(@permitted[candidate], @permitted[middle])
      if error < least { (best, least) = (candidate, error) }
    }

    next.errors[middle] = least
    next.previous[middle] = best
    pending.push((from, middle, first_candidate, best))
    pending.push((middle + 1, to, best, last_candidate))
  }

  next
}
