// Numbered slots, in an order that the caller chooses. Adding or removing one takes a few steps,
// and a search takes about log n. A slot keeps its number for as long as it's in the list.
import random

pub type Slot = Size

// This slot is always first, and stands for the place before all the others.
pub const head: Slot = 0

// All slots are linked in the lowest lane, and a quarter of each lane's are in the one above.
const max_lanes = 12

// Each lane is a ring, so its last slot leads to the head.
data Node {
  lanes: Int,
  next: [Slot; max_lanes] = [head; max_lanes],
  previous: [Slot; max_lanes] = [head; max_lanes],
}

pub type SkipList { nodes: List<Node>, spare: List<Slot> = [], rng: random.Rng }

pub fn SkipList.new() -> SkipList {
  SkipList { nodes: [Node { lanes: max_lanes }], rng: random.new(0) }
}

pub fn SkipList.next(self, slot: Slot) -> Slot? {
  next = @nodes[slot].next[0]
  if next == head { none } else { next }
}

pub fn SkipList.previous(self, slot: Slot) -> Slot {
  require slot != head

  @nodes[slot].previous[0]
}

// Returns the last slot that passes, or the head if none does. Those that pass have to come first.
pub fn SkipList.last_where(self, passes: fn(Slot) -> Bool) -> Slot {
  var found = head
  for lane in reverse 0..max_lanes {
    loop {
      next = @nodes[found].next[lane]
      if next == head or not passes(next) { break }
      found = next
    }
  }

  found
}

// Returns the new slot. Its number is one that was removed, or else the lowest that was never used.
pub fn SkipList.add_after(edit self, place: Slot) -> Slot {
  slot = @spare.pop() else @new_slot()
  var before = place
  for lane in 0..@nodes[slot].lanes {
    while @nodes[before].lanes <= lane { before = @nodes[before].previous[lane - 1] }
    @link(lane, slot, @nodes[before].next[lane])
    @link(lane, before, slot)
  }

  slot
}

pub fn SkipList.remove(edit self, slot: Slot) {
  require slot != head

  for lane in 0..@nodes[slot].lanes {
    @link(lane, @nodes[slot].previous[lane], @nodes[slot].next[lane])
  }

  @spare.push(slot)
}

fn SkipList.new_slot(edit self) -> Slot {
  var lanes = 1
  while lanes < max_lanes and @rng.below(4) == 0 { lanes += 1 }
  @nodes.push(Node { lanes })
  @nodes.size - 1
}

fn SkipList.link(edit self, lane: Int, first: Slot, second: Slot) {
  @nodes[first].next[lane] = second
  @nodes[second].previous[lane] = first
}
