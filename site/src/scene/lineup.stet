// Where each guest in a line stands, and where their badge hangs. Both lines face the sill, so
// everything here is a distance from it, or a height above the floor.
import ../rules/guests { Guest, Kind }
import ./figures { footprint }

// The stretch of floor that a line may use.
pub data Room { front: F64, length: F64 }

// Riders stand between the gate and the operator.
pub const car_room = Room { front: 8.0, length: 204.0 }
pub const landing_room = Room { front: 22.0, length: 320.0 }

// A badge has to be this large to be read on a phone, so a line has room for only so many.
pub const badge_width = 56.0
pub const badge_height = 62.0
pub const most_in_line = 8
const most_in_one_row = 4
const badge_gap = 4.0
const string_gap = 14.0
const clearance = 6.0
const scene_edge = 343.0

// Heads are never closer than this, at full size. The last one needs some room behind it too.
const least_pitch = 34.0
const back_margin = 24.0
const head_radius = 15.0

pub data Point { x: F64, y: F64 }

// `size` is the share of their full size at which the guest is drawn.
pub data Stand { guest: Guest, middle: F64, size: F64 }

pub fn Stand.head_top(self) -> Point {
  (behind, top) = figures.head(@guest.kind)
  Point { x: @middle + behind * @size, y: top * @size }
}

// `badge` is the middle of the badge's lower edge. The string runs from there to the guest's head.
pub data Spot { stand: Stand, badge: Point, string: List<Point> }

// How far a guest's things reach in front of their head.
pub fn reach(kind: Kind) -> F64 { footprint(kind) / 2.0 + figures.head(kind).0 }

// The first few of a line, from the sill outward.
pub fn line_up(line: [Guest], room: Room) -> List<Spot> {
  shown = line[..min(line.size, most_in_line)]
  is_roomy = shown.sum(guest => footprint(guest.kind)) <= room.length
  hang_badges(if is_roomy { in_turn(shown, room) } else { squeezed(shown, room) })
}

fn in_turn(line: [Guest], room: Room) -> List<Stand> {
  var stands = List<Stand>(), taken = room.front
  for guest in line {
    stands.push(Stand { guest, middle: taken + footprint(guest.kind) / 2.0, size: 1.0 })
    taken += footprint(guest.kind)
  }

  stands
}

// The heads are spaced evenly, with the bulkiest things at the back, where they can go behind the
// others' legs. If that's still too tight, everyone is drawn smaller.
fn squeezed(line: [Guest], room: Room) -> List<Stand> {
  order = line.sorted_by(guest => reach(guest.kind))
  last = order.size - 1

  var needed = room.length
  for i, guest in order {
    needed = max(needed, reach(guest.kind) + F64(last - i) * least_pitch + back_margin)
  }

  var pitch = needed
  for i, guest in order[..last] {
    pitch = min(pitch, (needed - back_margin - reach(guest.kind)) / F64(last - i))
  }

  size = room.length / needed
  var stands = List<Stand>()
  for i, guest in order {
    middle = needed - back_margin - F64(last - i) * pitch - figures.head(guest.kind).0
    stands.push(Stand { guest, middle: room.front + middle * size, size })
  }

  stands
}

// A few badges hang side by side. More take two rows by turns, with the upper strings passing
// between the lower badges.
fn hang_badges(stands: [Stand]) -> List<Spot> {
  heads = stands.map(stand => stand.head_top())
  is_one_row = stands.size <= most_in_one_row
  spacing = if is_one_row { badge_width + badge_gap } else { (badge_width + string_gap) / 2.0 }

  // `fan` is the furthest that any badge has been pushed aside from its guest's head.
  var middles = List<F64>(), nearest = (badge_width + badge_gap) / 2.0, fan = 0.0
  for i, top in heads {
    furthest = scene_edge - badge_width / 2.0 - F64(stands.size - 1 - i) * spacing
    middles.push(min(max(top.x, nearest), furthest))
    nearest = middles[i] + spacing
    fan = max(fan, (middles[i] - top.x).abs())
  }

  List.filled_by(stands.size, i => {
    (stand, top, x) = (stands[i], heads[i], middles[i])

    // If each badge is over its own guest, it hangs as low as the heads under it allow.
    if is_one_row and fan < badge_width / 2.0 {
      under = heads.filter(other => (other.x - x).abs() < badge_width / 2.0 + head_radius)
      y = highest(under) + 2.0 * clearance
      return Spot { stand, badge: Point { x, y }, string: [Point { ..top, y }, top] }
    }

    // Otherwise the strings slant across above all the heads, so that none crosses a face.
    slant_end = Point { ..top, y: highest(heads) + clearance }
    slant_start = Point { x, y: slant_end.y + clearance + fan / 2.0 }
    row = if is_one_row { 0 } else { i % 2 }
    badge = Point { x, y: slant_start.y + F64(row) * (badge_height + badge_gap) }
    Spot { stand, badge, string: [badge, slant_start, slant_end, top] }
  })
}

fn highest(points: [Point]) -> F64 {
  points.map(point => point.y).max() else panic("a badge has nobody under it")
}
