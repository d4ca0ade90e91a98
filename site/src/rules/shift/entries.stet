// What a shift has to enter in its logbook.
part of shift

// The logbook never misses the gate's opening or shutting.
spec fn follows_gate(book: Logbook, car: Car) -> Bool { book.has_gate_open() == (car.gate > 0) }

// When the gate opens, the latest approach is one to this floor. Nothing else adds an approach.
spec fn enters_each_approach(before: Shift, after: Shift) -> Bool {
  if before.car.gate == 0 and after.car.gate > 0 {
    after.book.approaches.last()?.floor == after.car.floor()
  } else {
    after.book.approaches.size == before.book.approaches.size
  }
}

// Each crossing is entered once, with its own guest, step and tip, and nothing else is.
spec fn enters_each_crossing(before: Shift, after: Shift) -> Bool {
  (was, now) = (before.book.crossings(), after.book.crossings())
  index = crosser(before.guests, after.guests) else return now == was
  now == was + [entry_for(after.guests[index], after.car.step_mm(), after.clock_ms)]
}

// No entry is lost or moved to another approach, and the takings never fall.
spec fn keeps_what_was_entered(before: Logbook, after: Logbook) -> Bool {
  logbook.keeps_entries(before.approaches, after.approaches) and after.takings() >= before.takings()
}

// The logbook has one entry for each guest who has got in, and another for each who has got out.
spec fn has_entry_for_each_crossing(book: Logbook, guests: [Guest]) -> Bool {
  book.crossings().size == guests.sum(crossings_made)
}

// So the takings are at most what one perfect ride each would have earned.
spec fn nobody_tips_twice(book: Logbook, guests: [Guest]) -> Bool {
  0 <= book.takings() <= guests.sum(most_so_far)
}

// At each crossing, what was earned and what was lost add up to a perfect crossing's tip.
spec fn adds_up(crossing: Crossing) -> Bool {
  (kind, loss) = (crossing.guest.kind, crossing.loss())
  is_boarding = crossing.guest.place == :aboard
  perfect = if is_boarding { kind.generosity } else { tips.most_from(kind) - kind.generosity }
  crossing.paid() + loss.step + loss.speed + loss.care == perfect
}

spec fn crossings_made(guest: Guest) -> Int {
  match guest.place {
    :expected | :waiting | :took_stairs => 0
    :aboard => 1
    :delivered => 2
  }
}

spec fn most_so_far(guest: Guest) -> Int {
  match guest.place {
    :expected | :waiting | :took_stairs => 0
    :aboard => guest.kind.generosity
    :delivered => tips.most_from(guest.kind)
  }
}

// What the logbook should say of a guest who has just crossed.
spec fn entry_for(guest: Guest, step_mm: Int, clock_ms: Size) -> Crossing {
  tip = if guest.place == :aboard {
    tips.for_boarding(guest, step_mm)
  } else {
    tips.for_leaving(guest, step_mm, clock_ms - guest.calls_at_ms)
  }

  Crossing { guest, step_mm, tip }
}
