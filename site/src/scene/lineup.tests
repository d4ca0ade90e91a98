import ../rules/rota { Duty, Job }

fn are_apart(a: Point, b: Point) -> Bool {
  (a.x - b.x).abs() >= badge_width or (a.y - b.y).abs() >= badge_height
}

fn points_along(string: [Point]) -> List<Point> {
  var points = List<Point>()
  for i in 1..string.size {
    (from, to) = (string[i - 1], string[i])
    for share in [0.2, 0.4, 0.6, 0.8] {
      points.push(Point {
        x: from.x + (to.x - from.x) * share,
        y: from.y + (to.y - from.y) * share,
      })
    }
  }

  points
}

fn is_in_the_way(spot: Spot, point: Point) -> Bool {
  (badge, top) = (spot.badge, spot.stand.head_top())
  ((point.x - badge.x).abs() < badge_width / 2.0 + 2.0 and 0.0 < point.y - badge.y < badge_height)
    or ((point.x - top.x).abs() < 15.0 * spot.stand.size and point.y < top.y)
}

// Each line keeps to its own side of the sill, so the car's never meets a landing's.
fn expect_plain(line: [Guest], room: Room) {
  spots = line_up(line, room)
  expect spots.map(spot => spot.stand.guest.name).sorted()
    == line[..min(line.size, 8)].map(guest => guest.name).sorted()

  for i, spot in spots {
    Spot { stand, badge, string } = spot
    top = stand.head_top()

    // The guest and their things are in their room, and large enough to make out.
    expect stand.middle - footprint(stand.guest.kind) / 2.0 * stand.size >= room.front - 0.01
    expect top.x < room.front + room.length and 0.45 <= stand.size <= 1.0

    // The badge is in the scene, over the head, and short of the heads on the floor above.
    expect badge_width / 2.0 <= badge.x <= 345.0 - badge_width / 2.0
    expect top.y < badge.y and badge.y + badge_height <= 340.0

    // The string joins the two, and touches nobody else's badge or face on the way.
    expect string[0].y == badge.y and (string[0].x - badge.x).abs() < badge_width / 2.0
    expect string.last() == top
    for j, other in spots {
      expect j == i or not points_along(string).any(point => is_in_the_way(other, point))
    }

    for other in spots[..i] {
      // No face or badge covers another, and the strings keep their order.
      expect top.x - other.stand.head_top().x >= 30.0 * stand.size
      expect badge.x > other.badge.x and are_apart(badge, other.badge)
    }
  }
}

fn line_of(kinds: [Kind]) -> List<Guest> {
  List.filled_by(kinds.size, i => guests.guest("Guest {i}", kinds[i], 20, 1, 2))
}

test "whoever is in a line, every face shows, and every badge is clear and tied to its guest" (
  kinds: List<Kind>,
) {
  expect_plain(line_of(kinds), each(car_room, landing_room))
}

test "that goes for a line of any length that's all of one kind" {
  expect_plain(line_of(List.filled(each(0..=10), each(Kind.all))), each(car_room, landing_room))
}

test "and for any set of a fixed shift's guests" {
  list = Job.duty(each(Duty.all)).first_guests()
  for members in 0..1 << list.size {
    var line = List<Guest>()
    for i, guest in list {
      if (members >> i) % 2 == 1 { line.push(guest) }
    }

    expect_plain(line, car_room)
    expect_plain(line, landing_room)
  }
}

test "in Checkout all four riders are at full size, and each badge is just over its own head" {
  spots = line_up(Job.duty(:checkout).first_guests()[..4], car_room)
  expect spots.map(spot => spot.stand.guest.name) == ["Kenji", "Col. Brandt", "Mrs. Ito", "Otto"]
  for spot in spots {
    top = spot.stand.head_top()
    expect spot.stand.size == 1.0 and (spot.badge.x - top.x).abs() < badge_width / 2.0
    expect spot.badge.y - top.y < 20.0
  }
}
