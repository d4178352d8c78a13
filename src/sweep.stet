// Goes over some outlines from the south, and cuts their ground into trapezoids, each of which
// belongs to the latest outline that covers it.
//
// The edges that the sweep is passing are kept in order from west to east. A corner or a crossing
// only ends the trapezoids that it touches, so the work is in step with the number of those. The
// order is decided in whole numbers, and is exact at the northing of every corner.
import ./geometry { Edge, Outline, Point }
import ./skip_list { SkipList, Slot, head }

// A y that's `part` north of a whole one. Only a crossing has a part, which is from 0 to 1.
pub data Northing { whole: Int, part: F64 = 0.0 }

// Two edges that run northward.
pub data Sides { west: Edge, east: Edge }

pub data Trapezoid { sides: Sides, bottom: Northing, top: Northing, outline: Size }

pub fn Trapezoid.height(self) -> F64 {
  F64(@top.whole - @bottom.whole) + (@top.part - @bottom.part)
}

// This is right to a share of the area itself, however thin it is and wherever it lies.
pub fn Trapezoid.area(self) -> F64 {
  (@sides.width_at(@bottom) + @sides.width_at(@top)) / 2.0 * @height()
}

fn Sides.width_at(self, northing: Northing) -> F64 {
  (F64(@scaled_width_at(northing.whole)) + northing.part * F64(@scaled_widening()))
    / (F64(rise(@west)) * F64(rise(@east)))
}

// The scale is both edges' rises, which makes it a whole number.
fn Sides.scaled_width_at(self, y: Int) -> i128 {
  scaled_x_at(@east, y) * rise(@west) - scaled_x_at(@west, y) * rise(@east)
}

// How much that grows with each step north.
fn Sides.scaled_widening(self) -> i128 {
  i128(run(@east)) * rise(@west) - i128(run(@west)) * rise(@east)
}

// Returns where the west side passes the east one, if it does before either ends.
fn Sides.crossing(self) -> Northing? {
  end = min(@west.to.y, @east.to.y)
  if @west.east() <= @east.west() or @scaled_width_at(end) >= 0 { return none }
  start = max(@west.from.y, @east.from.y)
  (width, narrowing) = (@scaled_width_at(start), -@scaled_widening())
  Northing { whole: start + Int(width / narrowing), part: F64(width % narrowing) / F64(narrowing) }
}

fn scaled_x_at(edge: Edge, y: Int) -> i128 {
  i128(edge.from.x) * rise(edge) + i128(run(edge)) * (y - edge.from.y)
}

fn rise(edge: Edge) -> Int { edge.to.y - edge.from.y }
fn run(edge: Edge) -> Int { edge.to.x - edge.from.x }

// An outline's edge, from its southern end. `turns` is 1 if it's drawn that way, and otherwise -1.
data Border { edge: Edge, outline: Size, turns: Int }

fn Border.is_west_of(self, point: Point) -> Bool { @edge.side_of(point.x, point.y) < 0 }

data Winding { outline: Size, turns: Int }

// The ground between a border and the next one to the east. Its windings are those of the gap to
// its west, changed by its own border.
//
// Windings are only out of date while `advance` is going from west to east over one northing's
// corners, and only east of the slot that it has reached. That happens along an edge that runs east
// or west, which is no border: its western corner changes the windings as far as its eastern one.
// `go_east` mends those gaps, so all are up to date again after the last corner.
data Gap {
  border: Border,
  since: Northing,               // All that's south of this has been visited.
  windings: List<Winding> = [],  // The outlines that wind around it, with the latest last.
  crossing: Northing? = none,    // Where the two borders cross.
}

// It's out of date unless the slot's gap still has this crossing.
data Crossing { northing: Northing, slot: Slot }

fn is_earlier(a: Crossing, b: Crossing) -> Bool {
  if a.northing.whole == b.northing.whole {
    a.northing.part < b.northing.part
  } else {
    a.northing.whole < b.northing.whole
  }
}

pub type Sweep {
  // The borders and the northern ends that it hasn't reached. The nearest is last.
  ahead: List<Border>,
  ends: List<Point>,
  order: SkipList,
  // There's one for each slot. The head's is west of everything, and its border is never used.
  gaps: List<Gap>,
  crossings: Heap<Crossing>,
}

// A trapezoid's `outline` is an index into the shapes.
pub fn Sweep.new<T>(shapes: [T], outline_of: fn(T) -> read Outline) -> Sweep {
  var ahead = List<Border>()
  for outline, shape in shapes {
    for edge in outline_of(shape).edges {
      if edge.from.y < edge.to.y { ahead.push(Border { edge, outline, turns: 1 }) }
      if edge.from.y > edge.to.y {
        ahead.push(Border { edge: Edge { from: edge.to, to: edge.from }, outline, turns: -1 })
      }
    }
  }

  var ends = ahead.map(border => border.edge.to)
  sort_nearest_last(edit ahead, border => border.edge.from)
  sort_nearest_last(edit ends, end => end)
  origin = Point { x: 0, y: 0 }
  outside = Gap {
    border: Border { edge: Edge { from: origin, to: origin }, outline: 0, turns: 0 },
    since: Northing { whole: 0 },
  }

  Sweep { ahead, ends, order: SkipList(), gaps: [outside], crossings: Heap() }
}

// Sorting each northing's items by x is much quicker than sorting the whole list by it as well.
fn sort_nearest_last<T: Plain>(edit items: List<T>, point_of: fn(T) -> Point) {
  items.sort_by_int(item => -point_of(item).y)
  var first = 0
  for end in 1..=items.size {
    if end < items.size and point_of(items[end]).y == point_of(items[first]).y { continue }
    items[first..end].sort_by_int(item => -point_of(item).x)
    first = end
  }
}

// Moves north to the limit, and visits the trapezoids of all the covered ground that it passes.
pub fn Sweep.advance(edit self, limit: Int, visit: fn(Trapezoid)) {
  // These are lent out as scratch space, which saves making new lists at every corner.
  var spare = List<Winding>(), fan = List<Border>()
  while @next_corner() is some(first) and first.y < limit {
    @pass_crossings(first.y, visit)
    var reached = head
    while @next_corner() is some(corner) and corner.y == first.y {
      west = @go_east(reached, corner, edit spare, visit)
      reached = @pass_corner(corner, west, edit fan, visit)
    }
  }

  @pass_crossings(limit, visit)
  var slot = head
  loop {
    slot = @order.next(slot) else break
    @cut(slot, Northing { whole: limit }, visit)
  }
}

fn Sweep.next_corner(self) -> Point? {
  end = try @ends.last()
  start = @ahead.last()?.edge.from else return end
  if (start.y, start.x) < (end.y, end.x) { start } else { end }
}

fn Sweep.pass_crossings(edit self, limit: Int, visit: fn(Trapezoid)) {
  while @crossings.peek() is some(next) and next.northing.whole < limit {
    Crossing { northing, slot } = copy next
    @crossings.pop(is_earlier)
    if @gaps[slot].crossing != northing { continue }

    west = @order.previous(slot)
    east = @order.next(slot) else panic("a gap that has a crossing has two borders")
    for changed in [west, slot, east] { @cut(changed, northing, visit) }
    (@gaps[slot].border, @gaps[east].border) = (@gaps[east].border, @gaps[slot].border)
    @update_windings(slot)
    for changed in [west, slot, east] { @watch(changed) }
  }
}

// Returns the last slot whose border is west of the corner, and brings the windings up to date as
// far as that. Those at `from` have to be. No border has changed between there and the corner, so
// if one gap's windings were right already, so are the rest, and they can be skipped.
fn Sweep.go_east(
  edit self,
  from: Slot,
  corner: Point,
  edit spare: List<Winding>,
  visit: fn(Trapezoid),
) -> Slot {
  var reached = from
  while @order.next(reached) is some(slot) and @gaps[slot].border.is_west_of(corner) {
    wind(edit spare, @gaps[reached].windings, @gaps[slot].border)
    if spare == @gaps[slot].windings {
      return @order.last_where(other => @gaps[other].border.is_west_of(corner))
    }

    // The ground to the south still goes by the old windings.
    @cut(slot, Northing { whole: corner.y }, visit)
    swap(edit @gaps[slot].windings, edit spare)
    reached = slot
  }

  reached
}

// Takes out the borders that reach the corner, which come just after `west`, and puts in those that
// go on north from it. Returns the slot of the gap that's east of them.
fn Sweep.pass_corner(
  edit self,
  corner: Point,
  west: Slot,
  edit fan: List<Border>,
  visit: fn(Trapezoid),
) -> Slot {
  northing = Northing { whole: corner.y }
  @cut(west, northing, visit)
  fan.clear()
  var last = west, arriving = 0
  while @order.next(last) is some(slot)
      and @gaps[slot].border.edge.side_of(corner.x, corner.y) == 0 {
    @cut(slot, northing, visit)
    @gaps[slot].crossing = none
    if @gaps[slot].border.edge.to != corner { fan.push(@gaps[slot].border) }
    (last, arriving) = (slot, arriving + 1)
  }

  while @ends.last() == corner { _ = @ends.pop() }
  while @ahead.last() is some(border) and border.edge.from == corner {
    fan.push(border)
    _ = @ahead.pop()
  }

  fan.sort_with((a, b) => Sides { west: a.edge, east: b.edge }.scaled_widening() > 0)
  last = @lay_fan(fan, west, arriving, northing)
  @watch(west)
  if last != west { @watch(last) }
  last
}

// Puts the fan's borders in place of this many that follow `west`, and returns the last one's slot.
fn Sweep.lay_fan(edit self, fan: [Border], west: Slot, replaced: Int, northing: Northing) -> Slot {
  for _ in fan.size..replaced {
    @order.remove(@order.next(west) else panic("it was counted"))
  }

  var slot = west
  for i, border in fan {
    slot = if i < replaced {
      @order.next(slot) else panic("it was counted")
    } else {
      @order.add_after(slot)
    }

    if slot == @gaps.size { @gaps.push(Gap { border, since: northing }) }
    (@gaps[slot].border, @gaps[slot].since) = (border, northing)
    @update_windings(slot)
  }

  slot
}

// Ends the gap's trapezoid at this northing, and starts another.
fn Sweep.cut(edit self, slot: Slot, top: Northing, visit: fn(Trapezoid)) {
  bottom = replace(edit @gaps[slot].since, top)
  if bottom == top { return }
  latest = @gaps[slot].windings.last() else return
  sides = @sides_of(slot) else panic("no outline winds around the ground that's east of them all")

  // Neighbours that share an edge have a gap between them with no ground in it.
  if sides.west != sides.east {
    visit(Trapezoid { sides, bottom, top, outline: latest.outline })
  }
}

fn Sweep.sides_of(self, slot: Slot) -> Sides? {
  if slot == head { return none }
  Sides { west: @gaps[slot].border.edge, east: @gaps[try @order.next(slot)].border.edge }
}

// Looks for a crossing of the gap's borders, once either has changed.
fn Sweep.watch(edit self, slot: Slot) {
  @gaps[slot].crossing = @sides_of(slot)?.crossing()
  if @gaps[slot].crossing is some(northing) {
    @crossings.push(Crossing { northing, slot }, is_earlier)
  }
}

// For a gap whose border has changed. The windings to its west have to be up to date.
fn Sweep.update_windings(edit self, slot: Slot) {
  var windings = replace(edit @gaps[slot].windings, [])
  wind(edit windings, @gaps[@order.previous(slot)].windings, @gaps[slot].border)
  @gaps[slot].windings = windings
}

// Sets `windings` to those on the border's east side, given those on its west.
fn wind(edit windings: List<Winding>, west: [Winding], border: Border) {
  Border { outline, turns, .. } = border
  windings.clear()
  windings.extend(west)
  at = windings.partition_point(winding => winding.outline < outline)
  if windings.get(at)?.outline != outline { return windings.insert(at, Winding { outline, turns }) }

  windings[at].turns += turns
  if windings[at].turns == 0 { _ = windings.remove(at) }
}
