fn table_for(advised: [Int], count: RateCount, max_rate: Rate = 300, step: Int = 1) -> List<Rate> {
  demand = List.filled_by((advised.max() else 0) + 1, rate => Size(advised.count(a => a == rate)))
  choose(demand, Limits { max_rate, step, count })
}

test "the adviser's own rates are kept if there's room for them" {
  expect table_for([120, 80, 0, 160, 80], 4) == [0, 80, 120, 160]
  expect table_for([120, 80, 0, 160, 80], 16) == [0, 80, 120, 160]
}

test "a rare rate gives way to common ones" {
  expect table_for([80, 80, 80, 100, 160, 160], 3) == [0, 80, 160]
}

test "rates are multiples of the step, and never above the maximum" {
  expect table_for([83, 118], 3, step: 10) == [0, 80, 120]
  expect table_for([118], 3, max_rate: 118, step: 10) == [0, 110]
  expect table_for([9], 3, max_rate: 9, step: 10) == [0]
}

test "a field that needs nothing has only zero" {
  expect table_for([], 5) == [0] and table_for([0, 0], 5) == [0]
}

test "a tie goes to the lower rate" {
  expect [49, 50, 51, 65_535].map(advised => nearest([0, 100], Rate(advised))) == [0, 0, 1, 1]
}

test "every rate may be in demand at once" {
  rates = choose(List.filled(65_536, Size(256)), Limits { max_rate: 65_535, step: 1, count: 16 })
  expect rates.size == 16
  for i in 1..16 { expect 4227 <= rates[i] - rates[i - 1] <= 4229 }  // 65,535 / 15.5 is 4,228.06.
}

fn plain_error(rates: [Int], demand: [Size]) -> Int {
  var total = 0
  for advised, cells in demand {
    total += cells * (rates.map(rate => (rate - advised).abs()).min() else panic("it has zero"))
  }

  total
}

type Top = Int where 0 <= it <= 9
type SmallStep = Int where 1 <= it <= 4
type SmallCount = Int where 2 <= it <= 6

test "no permitted table misplaces less, or as little with fewer rates" (
  cells: List<u8>,
  top: Top,
  step: SmallStep,
  count: SmallCount,
) {
  demand = cells.first_items(40).map(n => Size(n))
  chosen = choose(demand, Limits { max_rate: Rate(top * step + step - 1), step, count })
  expect chosen.is_sorted()
  score = (plain_error(chosen.map(rate => Int(rate)), demand), chosen.size)
  for subset in 0..1 << top {
    var rates: List<Int> = [0]
    for bit in 0..top {
      if (subset >> bit) & 1 == 1 { rates.push((bit + 1) * step) }
    }

    if rates.size <= count { expect score <= (plain_error(rates, demand), rates.size) }
  }
}
