// Chooses the few rates that the spreader will be given. Of all the permitted tables, it finds one
// that misplaces the least fertilizer, counting too much and too little alike, and of those, one
// with the fewest rates.
part proofs/rate_table

import ./advice { Rate }

pub const max_rates = 16           // The file holds a place in the table in 4 bits.
pub const possible_rates = 65_536  // A rate is any whole number below this.

pub type RateCount = Int where 2 <= it <= max_rates
pub type RateStep = Int where 1 <= it <= 65_535

// A place in a table.
pub type Level = u8 where it < max_rates

// What the farmer and the spreader permit. The count includes zero.
pub data Limits { max_rate: Rate, step: RateStep, count: RateCount }

pub spec fn is_permitted(rates: [Rate], limits: Limits) -> Bool {
  rates.size <= limits.count
    and rates.has(0)
    and every rate in rates { rate <= limits.max_rate and Int(rate) % limits.step == 0 }
}

pub spec fn is_rising(rates: [Rate]) -> Bool {
  every j in 0..rates.size {
    every i in 0..j { rates[i] < rates[j] }
  }
}

// How far the advice is from the nearest of the rates.
pub spec fn distance(rates: [Rate], advised: Int) -> Int {
  claim every rate in rates { result <= (rate - advised).abs() }
  claim rates.is_empty() or any rate in rates { result == (rate - advised).abs() }

  last = rates.last() else return 0
  if rates.size == 1 { return (last - advised).abs() }
  min(distance(rates[..rates.size - 1], advised), (last - advised).abs())
}

// The sum of those distances, over all the cells.
pub spec fn misplaced(rates: [Rate], demand: [Size]) -> Int {
  misplaced_under(rates, demand, possible_rates)
}

spec fn misplaced_under(rates: [Rate], demand: [Size], end: Int) -> Int {
  if end <= 0 { return 0 }
  misplaced_under(rates, demand, end - 1) + cells_at(demand, end - 1) * distance(rates, end - 1)
}

pub spec fn is_demand_of(cells: [Rate], demand: [Size]) -> Bool {
  demand.size == possible_rates
    and every rate in 0..possible_rates { demand[rate] == cells.count(advised => advised == rate) }
}

pub proof fn misplaced_is_a_sum(rates: [Rate], cells: [Rate], demand: [Size]) {
  require is_demand_of(cells, demand)
  claim misplaced(rates, demand) == cells.sum(advised => distance(rates, advised))

  misplaced_under_is_a_sum(rates, cells, demand, possible_rates)
}

// Returns the table in rising order. `demand[rate]` is how many cells were advised that rate.
pub fn choose(demand: [Size], limits: Limits) -> List<Rate> {
  claim 1 <= result.size <= limits.count and result[0] == 0 and is_rising(result)
  claim every rate in result { rate <= limits.max_rate and Int(rate) % limits.step == 0 }
  claim every other: List<Rate> {
    if is_permitted(other, limits) { misplaced(result, demand) <= misplaced(other, demand) }
  }

  permitted = List.filled_by(Int(limits.max_rate) / limits.step + 1, i => Rate(i * limits.step))
  prove every rate: Rate {
    if rate <= limits.max_rate and Int(rate) % limits.step == 0 { permitted.has(rate) }
  } by {
    prove permitted[Int(rate) / limits.step] == rate
  }

  Search(demand, permitted).best_table(limits.count)
}

// Returns the place of the rate that's nearest to the advice. A tie goes to the lower rate.
pub fn nearest(rates: [Rate], advised: Rate) -> Level {
  require 1 <= rates.size <= max_rates
  claim result < rates.size and is_nearest(rates[result], rates, advised)

  var best = 0
  for at, rate in rates {
    (gap, best_gap) = ((Int(rate) - advised).abs(), (Int(rates[best]) - advised).abs())
    if gap < best_gap or (gap == best_gap and rate < rates[best]) { best = at }
  }

  Level(best)
}

pub spec fn is_nearest(chosen: Rate, rates: [Rate], advised: Rate) -> Bool {
  every other in rates {
    (Int(chosen) - advised).abs() < (Int(other) - advised).abs()
      or ((Int(chosen) - advised).abs() == (Int(other) - advised).abs() and chosen <= other)
  }
}

// For each rate, how many cells were advised less than it, and the sum of their advice. An error is
// the sum, over some cells, of the distance from the advice to the rate that the cell gets.
type Search { demand: [Size], permitted: [Rate], cells_below: List<Int>, advice_below: List<Int> }
  claim @permitted.size > 0 and @permitted[0] == 0 and is_rising(@permitted)
  claim has_totals(@demand, @cells_below, @advice_below, possible_rates)

// For each permitted rate, the best table of one size that ends with it: its error over the cells
// that were advised less, and the index of the rate before.
data Round { errors: List<Int>, previous: List<Size> }

fn Search.new(demand: [Size], permitted: [Rate]) -> Search {
  proved require permitted.size > 0 and permitted[0] == 0 and is_rising(permitted)
  claim result.demand == demand and result.permitted == permitted

  var cells_below: List<Int> = [0], advice_below: List<Int> = [0]
  for rate in 0..possible_rates {
    cells = demand.get(rate) else 0
    cells_below.push(cells_below[rate] + cells)
    advice_below.push(advice_below[rate] + cells * rate)
  }

  Search { demand, permitted, cells_below, advice_below }
}

// How much more the cells with advice in `from..to` were advised than they get at this rate.
fn Search.shortfall(self, from: Int, to: Int, rate: Rate) -> Int {
  @advice_below[to] - @advice_below[from] - (@cells_below[to] - @cells_below[from]) * rate
}

// The error of the cells between two neighbours in a table.
fn Search.error_between(self, low: Rate, high: Rate) -> Int {
  proved require low <= high
  claim result == between(@demand, low, high, possible_rates)

  split = (Int(low) + high + 1) / 2
  proof between_from_totals(@demand, low, split, high, possible_rates)
  @shortfall(low, split, low) - @shortfall(split, high, high)
}

// The error of the cells above a table's highest rate.
fn Search.error_above(self, highest: Rate) -> Int {
  claim result == above(@demand, highest, possible_rates)

  proof above_from_totals(@demand, highest, possible_rates)
  @shortfall(highest, possible_rates, highest)
}

// Each round allows one more rate. Once that doesn't help, no further one would.
fn Search.best_table(self, count: RateCount) -> List<Rate> {
  claim @can_offer(result, count) and result[0] == 0 and is_rising(result)
  claim every other: List<Rate> {
    if @can_offer(other, count) { misplaced(result, @demand) <= misplaced(other, @demand) }
  }

  var round = @first_round()
  var rounds = List<Round>(), least = @error_above(0), highest: Size = 0
  while rounds.size + 1 < count {
    invariant rounds.size < count and @are_rounds(rounds + [round]) and @are_rounds(rounds)
    invariant least == @total(rounds, highest) and @is_floor(least, rounds)

    totals = List.filled_by(@permitted.size, i => round.errors[i] + @error_above(@permitted[i]))
    best = totals.find_min_by(total => total) else panic("zero is always permitted")
    proof floor_after(self, rounds, round, least, min(least, totals[best]))
    if totals[best] >= least {
      rates = @table_ending(rounds, highest)
      prove every other: List<Rate> {
        if @can_offer(other, count) { misplaced(rates, @demand) <= misplaced(other, @demand) }
      } by {
        no_table_is_better(self, rounds + [round], rates, other)
      }

      return rates
    }

    (least, highest) = (totals[best], best)
    rounds.push(round)
    round = @next_round(round)
  }

  prove every other: List<Rate> {
    if @can_offer(other, count) { least <= misplaced(other, @demand) }
  } by {
    floor_holds(self, rounds, least, other)
  }

  @table_ending(rounds, highest)
}

// Follows the rounds back from the permitted rate with this index.
fn Search.table_ending(self, rounds: [Round], highest: Size) -> List<Rate> {
  proved require @are_rounds(rounds) and highest < @permitted.size
  proved require rounds.size > 0 or highest == 0
  claim @can_offer(result, rounds.size + 1) and result[0] == 0 and is_rising(result)
  claim result[result.size - 1] == @permitted[highest]
  claim misplaced(result, @demand) == @total(rounds, highest)

  round = rounds.last() else return [0]
  var rates = @table_ending(rounds[..rounds.size - 1], round.previous[highest])
  proof nothing_between(@demand, @permitted[highest], possible_rates)
  proof one_more_rate(rates, @permitted[highest], @demand, possible_rates)
  if round.previous[highest] < highest { rates.push(@permitted[highest]) }
  rates
}

fn Search.first_round(self) -> Round {
  claim @is_first(result)

  Round {
    errors: @permitted.map(rate => @error_between(0, rate)),
    previous: List.filled(@permitted.size, 0),
  }
}

fn Search.next_round(self, round: Round) -> Round {
  proved require @fits(round)
  claim @follows(round, result)

  size = @permitted.size
  var next = Round { errors: List.filled(size, 0), previous: List.filled(size, 0) }
  @solve(round, edit next, 0, size, 0, size - 1)
  next
}

// Fills in `from..to`, whose best previous rates are among `first..=last`.
//
// The best previous rate never falls as the last rate rises. So solving for the middle of a range
// divides the candidates between its halves, and a round takes n log n steps.
fn Search.solve(
  self,
  round: Round,
  edit next: Round,
  from: Size,
  to: Size,
  first: Size,
  last: Size,
) {
  proved require @fits(round) and @fits(next)
  proved require first <= from <= to <= @permitted.size and first <= last < @permitted.size
  proved require every i in from..to { @has_best_among(round, i, first, last) }
  claim @fits(next)
  claim every i in from..to { @is_best(round, i, next.previous[i], next.errors[i]) }
  claim every i in 0..@permitted.size {
    from <= i < to
      or (next.errors[i] == (old next).errors[i] and next.previous[i] == (old next).previous[i])
  }

  if from == to { return }
  middle = (from + to) / 2
  (best, least) = @best_previous(round, middle, first, last)
  next.errors[middle] = least
  next.previous[middle] = best

  // The lower half needs no candidate above `best`.
  prove every i in from..middle { @has_best_among(round, i, first, best) } by {
    best_never_falls(self, round, middle, best, i, first, last)
  }

  // The upper half needs none below it.
  prove every i in middle + 1..to { @has_best_among(round, i, best, last) } by {
    best_never_falls(self, round, middle, best, i, first, last)
  }

  @solve(round, edit next, from, middle, first, best)
  @solve(round, edit next, middle + 1, to, best, last)
}

// Returns the best index to come before `at`, and the error with it.
fn Search.best_previous(self, round: Round, at: Size, first: Size, last: Size) -> (Size, Int) {
  proved require @fits(round) and first <= at < @permitted.size and first <= last < @permitted.size
  proved require @has_best_among(round, at, first, last)
  claim first <= result.0 <= last and @is_best(round, at, result.0, result.1)

  var best = first, least = round.errors[first] + @error_between(@permitted[first], @permitted[at])
  for candidate in first + 1..min(last, at) + 1 {
    invariant first <= best < candidate and least == @via(round, best, at)
    invariant every j in first..candidate { least <= @via(round, j, at) }

    error = round.errors[candidate] + @error_between(@permitted[candidate], @permitted[at])
    if error < least { (best, least) = (candidate, error) }
  }

  (best, least)
}
