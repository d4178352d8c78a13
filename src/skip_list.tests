type Step = add(u8) | remove(u8) | add_many(u8)

fn SkipList.slots(self) -> List<Slot> {
  var slots: List<Slot> = [head]
  while @next(slots[slots.size - 1]) is some(slot) { slots.push(slot) }
  slots
}

test "it keeps the order that a plain list does, and a search finds each place" (
  steps: List<Step>,
) {
  var list = SkipList(), plain: List<Slot> = [head]
  for step in steps.first_items(40) {
    match step {
      :add(place) | :add_many(place) => for _ in 0..if step is :add(_) { 1 } else { 20 } {
        at = Int(place) % plain.size
        slot = list.add_after(plain[at])
        expect not plain.has(slot)
        plain.insert(at + 1, slot)
      }
      :remove(place) => if plain.size > 1 {
        list.remove(plain.remove(1 + Int(place) % (plain.size - 1)))
      }
    }
  }

  expect list.slots() == plain
  places = Map.of_pairs(List.filled_by(plain.size, at => (plain[at], at)))
  for at, slot in plain {
    expect list.last_where(other => places[other] <= at) == slot
    if at > 0 { expect list.previous(slot) == plain[at - 1] }
  }
}

test "a search of 100,000 slots only looks at a few dozen" {
  var list = SkipList(), last = head
  for _ in 0..100_000 { last = list.add_after(last) }

  var looks = 0
  for wanted in 0..100_000 by 1000 {
    expect list.last_where(slot => {
      looks += 1
      slot <= wanted
    }) == wanted
  }

  expect looks < 100 * 50
}
