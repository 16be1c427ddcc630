// Follows the walls around a room, and decides whether they enclose one.
import ./survey { Survey, Wall }

// The walk starts at the origin, and sets off along x. A right turn from there faces along y.
pub data Point { x: Int, y: Int }

pub data Segment { from: Point, to: Point }

// ## What the measurements mean
// These are for the claims, and share nothing with the code below.

// The number of right angles, from 0 to 3, that the worker has turned right after `count` walls.
spec fn facing(walls: [Wall], count: Int) -> Int {
  claim 0 <= result < 4

  if not (1 <= count <= walls.size) { return 0 }
  (facing(walls, count - 1) + if walls[count - 1].leg.turn is :right { 1 } else { 3 }) % 4
}

// How far the first `count` walls have taken the worker in one direction, less the way back.
pub spec fn progress(walls: [Wall], count: Int, direction: Int) -> Int {
  if not (1 <= count <= walls.size) { return 0 }
  before = progress(walls, count - 1, direction)
  if facing(walls, count - 1) == direction { return before + walls[count - 1].leg.length }
  if facing(walls, count - 1) == direction + 2 { return before - walls[count - 1].leg.length }
  before
}

spec fn passes(walls: [Wall], wall: Int, direction: Int, at: Int) -> Bool {
  start = progress(walls, wall, direction)
  end = progress(walls, wall + 1, direction)
  start <= at <= end or end <= at <= start
}

spec fn share_a_point(walls: [Wall], a: Int, b: Int) -> Bool {
  (any x: Int { passes(walls, a, 0, x) and passes(walls, b, 0, x) })
    and (any y: Int { passes(walls, a, 1, y) and passes(walls, b, 1, y) })
}

// The walk ends where it began, facing along the first wall again.
pub spec fn closes(walls: [Wall]) -> Bool {
  walls.size >= 4
    and progress(walls, walls.size, 0) == 0
    and progress(walls, walls.size, 1) == 0
    and facing(walls, walls.size) == 0
}

// No wall so much as touches another, apart from the ones before and after it.
pub spec fn never_crosses(walls: [Wall]) -> Bool {
  every later in 0..walls.size {
    every earlier in 0..later - 1 {
      (earlier == 0 and later == walls.size - 1) or not share_a_point(walls, earlier, later)
    }
  }
}

spec fn is_placed(walls: [Wall], wall: Int, segment: Segment) -> Bool {
  segment.from.x == progress(walls, wall, 0)
    and segment.from.y == progress(walls, wall, 1)
    and segment.to.x == progress(walls, wall + 1, 0)
    and segment.to.y == progress(walls, wall + 1, 1)
}

// ## Walking and checking

// There's a segment for each wall. `heading` counts right angles from the first wall's direction.
pub data Walk { segments: List<Segment>, end: Point, heading: Int }

pub fn walk(walls: [Wall]) -> Walk {
  claim result.segments.size == walls.size
  claim every i, segment in result.segments { is_placed(walls, i, segment) }
  claim result.end.x == progress(walls, walls.size, 0)
  claim result.end.y == progress(walls, walls.size, 1)
  claim result.heading == facing(walls, walls.size)

  var segments = List<Segment>(), at = Point { x: 0, y: 0 }, heading = 0
  for done, wall in walls {
    invariant segments.size == done and heading == facing(walls, done)

    // The worker stands where the walls so far have led.
    invariant at.x == progress(walls, done, 0) and at.y == progress(walls, done, 1)

    // Each of those walls has been put where its measurements say.
    invariant every i, segment in segments { is_placed(walls, i, segment) }

    from = at
    match heading {
      0 => at.x += wall.leg.length
      1 => at.y += wall.leg.length
      2 => at.x -= wall.leg.length
      else => at.y -= wall.leg.length
    }

    segments.push(Segment { from, to: at })
    heading = (heading + if wall.leg.turn is :right { 1 } else { 3 }) % 4
  }

  Walk { segments, end: at, heading }
}

fn Segment.low(self) -> Point { Point { x: min(@from.x, @to.x), y: min(@from.y, @to.y) } }

fn Segment.high(self) -> Point { Point { x: max(@from.x, @to.x), y: max(@from.y, @to.y) } }

fn meet(a: Segment, b: Segment) -> Bool {
  max(a.low().x, b.low().x) <= min(a.high().x, b.high().x)
    and max(a.low().y, b.low().y) <= min(a.high().y, b.high().y)
}

proof fn meeting_is_sharing(walls: [Wall], i: Int, j: Int, a: Segment, b: Segment) {
  require is_placed(walls, i, a), is_placed(walls, j, b)
  claim meet(a, b) == share_a_point(walls, i, j)

  x = max(a.low().x, b.low().x)
  y = max(a.low().y, b.low().y)
  prove if meet(a, b) { passes(walls, i, 0, x) and passes(walls, j, 0, x) }
  prove if meet(a, b) { passes(walls, i, 1, y) and passes(walls, j, 1, y) }
}

fn first_crossing(segments: [Segment]) -> (Size, Size)? {
  claim if result is some((earlier, later)) {
    earlier + 1 < later < segments.size
      and (earlier > 0 or later < segments.size - 1)
      and meet(segments[earlier], segments[later])
  }

  claim if result is none {
    every j in 0..segments.size {
      every i in 0..j - 1 {
        (i == 0 and j == segments.size - 1) or not meet(segments[i], segments[j])
      }
    }
  }

  for later in 2..segments.size {
    first = if later == segments.size - 1 { 1 } else { 0 }
    for earlier in first..later - 1 {
      if meet(segments[earlier], segments[later]) { return (earlier, later) }
    }
  }

  none
}

// A survey whose outline is sound. Finishes are only ever planned for one of these.
pub type Room { pub readonly survey: Survey }
  claim closes(@survey.walls) and never_crosses(@survey.walls)

pub type Fault = too_few_walls | gap(Point) | last_turn | crossing(earlier: Size, later: Size)

pub fn enclose(measured: Survey) -> Room {
  // Every sound outline is accepted, just as it was measured.
  claim succeeds == (closes(measured.walls) and never_crosses(measured.walls))
  claim if succeeds { result.survey == measured }

  if measured.walls.size < 4 { fail Fault.too_few_walls }
  Walk { segments, end, heading } = walk(measured.walls)
  if end.x != 0 or end.y != 0 { fail Fault.gap(end) }
  if heading != 0 { fail Fault.last_turn }

  prove every j in 0..segments.size {
    every i in 0..j {
      meet(segments[i], segments[j]) == share_a_point(measured.walls, i, j)
    }
  } by {
    meeting_is_sharing(measured.walls, i, j, segments[i], segments[j])
  }

  if first_crossing(segments) is some((earlier, later)) { fail Fault.crossing(earlier, later) }
  Room { survey: measured }
}
