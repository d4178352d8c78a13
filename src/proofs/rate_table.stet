// Why the search finds the best table.
part of rate_table

// ## Errors as sums
// Each of these adds something up over the cells that were advised less than `end`.

spec fn cells_at(demand: [Size], advised: Int) -> Int { demand.get(advised) else 0 }

spec fn cells_under(demand: [Size], end: Int) -> Int {
  if end <= 0 { 0 } else { cells_under(demand, end - 1) + cells_at(demand, end - 1) }
}

spec fn advice_under(demand: [Size], end: Int) -> Int {
  if end <= 0 {
    0
  } else {
    advice_under(demand, end - 1) + cells_at(demand, end - 1) * (end - 1)
  }
}

spec fn gap(low: Int, high: Int, advised: Int) -> Int { max(0, min(advised - low, high - advised)) }

spec fn between(demand: [Size], low: Int, high: Int, end: Int) -> Int {
  if end <= 0 { return 0 }
  between(demand, low, high, end - 1) + cells_at(demand, end - 1) * gap(low, high, end - 1)
}

spec fn above(demand: [Size], highest: Int, end: Int) -> Int {
  if end <= 0 { return 0 }
  above(demand, highest, end - 1) + cells_at(demand, end - 1) * max(0, end - 1 - highest)
}

spec fn has_totals(demand: [Size], cells_below: [Int], advice_below: [Int], end: Int) -> Bool {
  cells_below.size == end + 1 and advice_below.size == end + 1 and every i in 0..=end {
    cells_below[i] == cells_under(demand, i) and advice_below[i] == advice_under(demand, i)
  }
}

spec fn excess(demand: [Size], from: Int, to: Int, rate: Int) -> Int {
  advice_under(demand, to)
    - advice_under(demand, from)
    - (cells_under(demand, to) - cells_under(demand, from)) * rate
}

proof fn between_from_totals(demand: [Size], low: Int, split: Int, high: Int, end: Int) {
  require 0 <= low <= high, split == (low + high + 1) / 2, end >= 0
  claim between(demand, low, high, end)
    == excess(demand, min(low, end), min(split, end), low)
      - excess(demand, min(split, end), min(high, end), high)

  if end > 0 { between_from_totals(demand, low, split, high, end - 1) }
}

proof fn above_from_totals(demand: [Size], highest: Int, end: Int) {
  require highest >= 0, end >= 0
  claim above(demand, highest, end) == excess(demand, min(highest, end), end, highest)

  if end > 0 { above_from_totals(demand, highest, end - 1) }
}

proof fn nothing_between(demand: [Size], rate: Int, end: Int) {
  claim between(demand, rate, rate, end) == 0

  if end > 0 { nothing_between(demand, rate, end - 1) }
}

proof fn one_more_rate(rates: [Rate], next: Rate, demand: [Size], end: Int) {
  require rates.size > 0

  spec highest = rates[rates.size - 1]

  require highest <= next, every rate in rates { rate <= highest }

  claim misplaced_under(rates + [next], demand, end) - above(demand, next, end)
    == misplaced_under(rates, demand, end)
      - above(demand, highest, end)
      + between(demand, highest, next, end)

  if end <= 0 { return }
  one_more_rate(rates, next, demand, end - 1)
  spec advised = end - 1
  prove distance(rates + [next], advised) - max(0, advised - next)
    == distance(rates, advised) - max(0, advised - highest) + gap(highest, next, advised)
}

proof fn misplaced_under_is_a_sum(rates: [Rate], cells: [Rate], demand: [Size], end: Int) {
  require is_demand_of(cells, demand), 0 <= end <= possible_rates
  claim misplaced_under(rates, demand, end)
    == cells.sum(advised => if advised < end { distance(rates, advised) } else { 0 })

  if end == 0 { return }
  misplaced_under_is_a_sum(rates, cells, demand, end - 1)
  one_more_advice(rates, cells, end)
}

proof fn one_more_advice(rates: [Rate], cells: [Rate], end: Int) {
  claim cells.sum(advised => if advised < end { distance(rates, advised) } else { 0 })
    == cells.sum(advised => if advised < end - 1 { distance(rates, advised) } else { 0 })
      + cells.count(advised => advised == end - 1) * distance(rates, end - 1)

  if cells.size > 0 { one_more_advice(rates, cells[..cells.size - 1], end) }
}

// The quadrangle inequality, which is what lets a round divide its candidates.
proof fn crossed_gaps_cost_less(demand: [Size], a: Int, b: Int, c: Int, d: Int, end: Int) {
  require a <= b <= c <= d
  claim between(demand, a, c, end) + between(demand, b, d, end)
    <= between(demand, a, d, end) + between(demand, b, c, end)

  if end <= 0 { return }
  crossed_gaps_cost_less(demand, a, b, c, d, end - 1)
  spec advised = end - 1
  prove gap(a, c, advised) + gap(b, d, advised) <= gap(a, d, advised) + gap(b, c, advised)
}

// ## One round

spec fn Search.fits(self, round: Round) -> Bool {
  round.errors.size == @permitted.size and round.previous.size == @permitted.size
}

spec fn Search.cost(self, j: Int, i: Int) -> Int {
  between(@demand, @permitted.get(j) else 0, @permitted.get(i) else 0, possible_rates)
}

// The error below the rate with index i, if the one with index j comes before it.
spec fn Search.via(self, round: Round, j: Int, i: Int) -> Int {
  (round.errors.get(j) else 0) + @cost(j, i)
}

spec fn Search.is_best(self, round: Round, i: Int, previous: Int, error: Int) -> Bool {
  0 <= previous <= i
    and error == @via(round, previous, i)
    and every j in 0..=i { error <= @via(round, j, i) }
}

spec fn Search.has_best_among(self, round: Round, i: Int, first: Int, last: Int) -> Bool {
  (every j in 0..first { @via(round, first, i) <= @via(round, j, i) })
    and (every j in last + 1..i + 1 { @via(round, last, i) <= @via(round, j, i) })
}

proof fn best_never_falls(
  search: Search,
  round: Round,
  middle: Int,
  best: Int,
  i: Int,
  first: Int,
  last: Int,
) {
  require 0 <= middle < search.permitted.size, 0 <= i < search.permitted.size
  require search.is_best(round, middle, best, search.via(round, best, middle))
  require search.has_best_among(round, i, first, last)
  claim if i < middle { search.has_best_among(round, i, first, best) }
  claim if i > middle { search.has_best_among(round, i, best, last) }

  spec rates = search.permitted

  // A candidate that loses at the middle loses by more on its far side.
  if i < middle {
    prove every j in best + 1..i + 1 { search.via(round, best, i) <= search.via(round, j, i) } by {
      crossed_gaps_cost_less(
        search.demand,
        rates[best],
        rates[j],
        rates[i],
        rates[middle],
        possible_rates,
      )
    }
  } else {
    prove every j in 0..best { search.via(round, best, i) <= search.via(round, j, i) } by {
      crossed_gaps_cost_less(
        search.demand,
        rates[j],
        rates[best],
        rates[middle],
        rates[i],
        possible_rates,
      )
    }
  }
}

// ## All the rounds

spec fn Search.is_first(self, round: Round) -> Bool {
  @fits(round)
    and every i in 0..@permitted.size { round.previous[i] == 0 and round.errors[i] == @cost(0, i) }
}

spec fn Search.follows(self, round: Round, next: Round) -> Bool {
  @fits(next)
    and every i in 0..@permitted.size { @is_best(round, i, next.previous[i], next.errors[i]) }
}

spec fn Search.are_rounds(self, rounds: [Round]) -> Bool {
  last = rounds.last() else return true
  earlier = rounds[..rounds.size - 1]
  @are_rounds(earlier)
    and if earlier.last() is some(before) { @follows(before, last) } else { @is_first(last) }
}

// The whole error of the last round's table that ends with index i.
spec fn Search.total(self, rounds: [Round], i: Int) -> Int {
  below = if rounds.last() is some(round) { round.errors.get(i) else 0 } else { 0 }
  below + above(@demand, @permitted.get(i) else 0, possible_rates)
}

// Whether no table in any of the rounds has less than this error, and nor has zero alone.
spec fn Search.is_floor(self, error: Int, rounds: [Round]) -> Bool {
  if rounds.is_empty() { return error <= @total(rounds, 0) }
  @is_floor(error, rounds[..rounds.size - 1])
    and every i in 0..@permitted.size { error <= @total(rounds, i) }
}

spec fn Search.can_offer(self, rates: [Rate], count: Int) -> Bool {
  1 <= rates.size <= count and rates.has(0) and every rate in rates { @permitted.has(rate) }
}

proof fn floor_after(search: Search, rounds: [Round], round: Round, floor: Int, lower: Int) {
  require search.is_floor(floor, rounds), lower <= floor
  require every i in 0..search.permitted.size { lower <= search.total(rounds + [round], i) }
  claim search.is_floor(lower, rounds + [round])
}

spec fn is_in_order(rates: [Rate]) -> Bool {
  every j in 0..rates.size {
    every i in 0..j { rates[i] <= rates[j] }
  }
}

// The last round has considered each table that has one rate for each round, after its zero.
proof fn table_was_considered(search: Search, rounds: [Round], rates: [Rate], i: Int) {
  require search.are_rounds(rounds), rates.size == rounds.size + 1
  require is_in_order(rates), rates[0] == 0, every rate in rates { search.permitted.has(rate) }
  require 0 <= i < search.permitted.size, search.permitted[i] == rates[rounds.size]
  claim search.total(rounds, i) <= misplaced(rates, search.demand)

  if rounds.is_empty() { return }

  spec lower = rates[..rounds.size]
  prove rates == lower + [search.permitted[i]]
  prove search.permitted.has(rates[rounds.size - 1])
  if search.permitted.find(rates[rounds.size - 1]) is some(j) {
    prove j <= i
    table_was_considered(search, rounds[..rounds.size - 1], lower, j)
    one_more_rate(lower, search.permitted[i], search.demand, possible_rates)
  }
}

proof fn floor_holds(search: Search, rounds: [Round], floor: Int, rates: [Rate]) {
  require search.are_rounds(rounds), search.is_floor(floor, rounds)
  require search.can_offer(rates, rounds.size + 1)
  claim floor <= misplaced(rates, search.demand)

  if rates.size <= rounds.size {
    floor_holds(search, rounds[..rounds.size - 1], floor, rates)
    return
  }

  spec ordered = rates.sorted()
  if search.permitted.find(ordered[rounds.size]) is some(i) {
    table_was_considered(search, rounds, ordered, i)
  }

  more_rates_never_hurt(rates, ordered, search.demand, possible_rates)
}

// ## Stopping early

// If they help nowhere in total, then they help no cell.
proof fn more_rates_never_hurt(few: [Rate], more: [Rate], demand: [Size], end: Int) {
  require few.size > 0, every rate in few { more.has(rate) }
  claim misplaced_under(more, demand, end) <= misplaced_under(few, demand, end)
  claim if misplaced_under(more, demand, end) == misplaced_under(few, demand, end) {
    every advised in 0..end {
      cells_at(demand, advised) == 0 or distance(more, advised) == distance(few, advised)
    }
  }

  if end <= 0 { return }
  more_rates_never_hurt(few, more, demand, end - 1)
  prove distance(more, end - 1) <= distance(few, end - 1)
}

proof fn one_rate_helps_no_cell(search: Search, rounds: [Round], rates: [Rate], rate: Rate) {
  require search.are_rounds(rounds), search.is_floor(misplaced(rates, search.demand), rounds)
  require rounds.size <= max_rates, search.can_offer(rates, rounds.size), search.permitted.has(rate)
  claim every advised in 0..possible_rates {
    cells_at(search.demand, advised) == 0 or distance(rates, advised) <= (rate - advised).abs()
  }

  spec more = rates + [rate]
  prove more.has(0) and more[rates.size] == rate
  prove every each in more { search.permitted.has(each) }
  floor_holds(search, rounds, misplaced(rates, search.demand), more)
  more_rates_never_hurt(rates, more, search.demand, possible_rates)
}

// A table that no one rate can improve has each cell's nearest permitted rate already.
proof fn no_table_is_better(search: Search, rounds: [Round], rates: [Rate], other: [Rate]) {
  require search.are_rounds(rounds), search.is_floor(misplaced(rates, search.demand), rounds)
  require rounds.size <= max_rates,
    search.can_offer(rates, rounds.size),
    search.can_offer(other, other.size)
  claim misplaced(rates, search.demand) <= misplaced(other, search.demand)

  prove every rate in other {
    every advised in 0..possible_rates {
      cells_at(search.demand, advised) == 0 or distance(rates, advised) <= (rate - advised).abs()
    }
  } by {
    one_rate_helps_no_cell(search, rounds, rates, rate)
  }
}
