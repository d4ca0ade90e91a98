// What a shift has to enter in its logbook.
part of shift

spec fn crossings_made(guest: Guest) -> Int {
  match guest.place {
    :expected | :waiting | :took_stairs => 0
    :aboard => 1
    :delivered => 2
  }
}

spec fn most_so_far(guest: Guest) -> Int {
  match guest.place {
    :expected | :waiting | :took_stairs => 0
    :aboard => guest.kind.generosity
    :delivered => tips.most_from(guest.kind)
  }
}

spec fn adds_up(crossing: Crossing) -> Bool {
  (kind, loss) = (crossing.guest.kind, crossing.loss())
  is_boarding = crossing.guest.place == :aboard
  perfect = if is_boarding { kind.generosity } else { tips.most_from(kind) - kind.generosity }
  crossing.paid() + loss.step + loss.speed + loss.care == perfect
}

// What the logbook should say of a guest who has just crossed.
spec fn entry_for(guest: Guest, step_mm: Int, clock_ms: Size) -> Crossing {
  tip = if guest.place == :aboard {
    tips.for_boarding(guest, step_mm)
  } else {
    tips.for_leaving(guest, step_mm, clock_ms - guest.calls_at_ms)
  }

  Crossing { guest, step_mm, tip }
}
