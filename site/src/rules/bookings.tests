pub fn first_guests(number: ShiftNumber, count: Size) -> List<Guest> {
  var list = List<Guest>()
  for i in 0..count { list.push(draw(number, i, list.last()?.calls_at_ms else 0)) }
  list
}

// Friends compare their takings by number, and so do the records, so these mustn't drift.
test "number 42 always begins with the same guests" {
  expect first_guests(42, 4).map(
    guest => (guest.name, guest.kind, guest.body_kg, guest.from, guest.to, guest.calls_at_ms)
  )
    == [
      ("Ada Webb", Kind.stroller, 71, 7, 10, 0),
      ("Hana Frost", Kind.piano, 77, 8, 10, 25_888),
      ("Olga Moss", Kind.porter, 92, 3, 10, 64_736),
      ("Wim Thorn", Kind.hurried, 89, 5, 8, 104_808),
    ]
}

test "no name comes twice, even after every pair of names has been used" {
  list = first_guests(each(1, 42, 20270109, 99_999_999), 2000)
  expect Set.of(list.map(guest => guest.name)).size == 2000
}

test "all nine kinds turn up, and make every journey" {
  list = first_guests(each(1, 42, 20270109, 99_999_999), 2000)
  expect Kind.all.all(kind => 160 <= list.count(guest => guest.kind == kind) <= 290)
  expect Set.of(list.map(guest => (guest.from, guest.to))).size == 10 * 9
}

test "the gaps average 30 seconds at first, shrink evenly to 5 at ten minutes, and stay there" {
  (minutes, seconds) = each((0, 30.0), (3, 22.5), (6, 15.0), (9, 7.5), (10, 5.0), (600, 5.0))
  var total_ms = 0
  for number in 1..=2000 {
    total_ms += draw(number, 1, minutes * 60_000).calls_at_ms - minutes * 60_000
  }

  expect (F64(total_ms) / 2000.0 / 1000.0).is_near(seconds, seconds * 0.02)
}

test read_number {
  "1"                    => 1
  " 042 "                => 42
  "99999999"             => 99_999_999
  "100000000"            => none
  "18446744073709551658" => none
  "0"                    => none
  "-42"                  => none
  "4.5"                  => none
  "4 2"                  => none
  "1e3"                  => none
  ""                     => none
}
