import ../rules/guests { Place }
import ../rules/rota { Duty }

// crowd.css draws the badges this much larger in a small scene, as on a phone.
const phone_scale = 1.45

// The middle of a badge on a phone, from head height at the sill.
fn middle(guest: Guest, everyone: [Guest]) -> (F64, F64) {
  (x, y) = badge_offset(guest, everyone)
  (spot_of(guest, everyone).x + F64(x) * phone_scale, F64(y) * phone_scale)
}

test "whoever is aboard, no badge covers another at any floor, or sticks out of the scene" {
  list = each(Duty.all).begin().guests
  (width, height) = (F64(badge_width) * phone_scale, F64(badge_height) * phone_scale)
  for riders in 0..1 << list.size {
    var everyone = copy list
    for i, edit guest in everyone {
      guest.place = if (riders >> i) % 2 == 1 { Place.aboard } else { Place.waiting }
    }

    if everyone.filter(guest => guest.place == :aboard).sum(guest => guest.weight_kg()) > 550 - 64 {
      continue
    }

    for floor in 1..=10 {
      middles = everyone
        .filter(guest => guest.place == :aboard or guest.from == floor)
        .map(guest => middle(guest, everyone))

      for i, (x, y) in middles {
        expect x.abs() + width / 2.0 <= 345.0 and 180.0 - y + height / 2.0 <= 500.0
        expect middles[..i].all(
          ((other_x, other_y)) => (x - other_x).abs() >= width or (y - other_y).abs() >= height
        )
      }
    }
  }
}
