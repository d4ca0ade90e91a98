// The five fixed shifts of the hotel's day, and Full house. Each has the same guests every time, or
// for the same number, so it can be learned.
import ./bookings { ShiftNumber }
import ./guests { BodyKg, Guest, Kind }
import ./hoist { Heat }
import ./shaft { Floor }
import ./tips

pub table Duty | title: Str      | hour: Str | lesson: Str {
  breakfast    | "Breakfast"     | "7 am"    | "A few forgiving guests, and a chalk mark that shows where you'd stop."
  checkout     | "Checkout"      | "11 am"   | "Trunks, all going down. A full car overruns, and rises as it empties."
  tea          | "Afternoon tea" | "4 pm"    | "Slow down before you brake, or the tea spills. Wheelchairs need dead level."
  gala         | "The gala"      | "8 pm"    | "Everyone is late, the brake is already warm, and there's a piano."
  midnight     | "Small hours"   | "2 am"    | "Sleepwalkers wake at the third clunk of the brake, so stop just once."
}

pub fn Duty.most_cents(self) -> Int { @guests().sum(guest => tips.most_from(guest.kind)) }

// Each star takes this percentage of the most that the shift could earn.
const star_percents = [50, 70, 88]

// A shift that the player can choose. Each has a record of its own.
pub type Job = duty(Duty) | full_house(ShiftNumber)

pub const full_house_title = "Full house"

pub const full_house_lesson =
  "The calls keep coming until three guests take the stairs, and every stop warms the brake."

pub fn Job.title(self) -> Str {
  if self is :duty(duty) { duty.title } else { full_house_title }
}

pub fn Job.lesson(self) -> Str {
  if self is :duty(duty) { duty.lesson } else { full_house_lesson }
}

pub fn Job.is_full_house(self) -> Bool { self is :full_house(_) }

// All of a fixed shift's guests, or the first of Full house's.
pub fn Job.first_guests(self) -> List<Guest> {
  match self {
    :duty(duty) => duty.guests()
    :full_house(number) => [bookings.draw(number, 0, 0)]
  }
}

pub fn Job.starting_heat(self) -> Heat {
  if self == :duty(:gala) { hoist.hottest / 2 } else { 0 }
}

// The brake gains this much each time that it stops the hoist.
pub fn Job.stop_heat(self) -> Heat {
  if @is_full_house() { 12 * hoist.heat_per_degree } else { 0 }
}

pub fn Job.has_chalk_mark(self) -> Bool { self == :duty(:breakfast) }

pub fn Job.next(self) -> Duty? {
  if self is :duty(duty) { Duty.all.get(Int(duty) + 1) } else { none }
}

pub fn Job.star_cents(self) -> List<Int> {
  :duty(duty) = self else return [400, 800, 1200]
  star_percents.map(percent => (duty.most_cents() * percent).ceil_div(100))
}

pub fn Job.stars_for(self, cents: Int) -> Size { @star_cents().count(needed => cents >= needed) }

internal fn call(
  second: Int,
  name: Str,
  kind: Kind,
  body_kg: BodyKg,
  from: Floor,
  to: Floor,
) -> Guest {
  Guest { name, kind, body_kg, from, to, calls_at_ms: second * 1000 }
}

fn Duty.guests(self) -> List<Guest> {
  match self {
    :breakfast => [
      call(0, "Mr. Finch", :stroller, 78, 3, 1),
      call(40, "Miss Okafor", :stroller, 61, 6, 2),
      call(40, "Little Pip", :child, 27, 6, 2),
      call(75, "Mr. Dash", :hurried, 84, 4, 1),
      call(110, "Lady Plume", :dowager, 58, 1, 8),
    ]
    :checkout => [
      call(0, "Otto", :porter, 74, 8, 1),
      call(0, "Col. Brandt", :stroller, 104, 8, 1),
      call(8, "Mrs. Ito", :stroller, 56, 5, 1),
      call(8, "Kenji", :child, 31, 5, 1),
      call(70, "Bruno", :porter, 88, 10, 1),
      call(76, "Lady Plume", :dowager, 58, 7, 1),
      call(84, "Gus", :porter, 69, 4, 1),
      call(125, "Dr. Vance", :hurried, 72, 1, 9),
    ]
    :tea => [
      call(0, "Mabel", :tea_cart, 57, 2, 7),
      call(20, "Judge Amari", :wheelchair, 76, 9, 2),
      call(45, "Aunt Vi", :dowager, 63, 5, 2),
      call(85, "Percy", :tea_cart, 68, 1, 10),
      call(90, "Little Pip", :child, 27, 4, 6),
      call(135, "Miss Wren", :wheelchair, 52, 8, 1),
      call(145, "Edith", :tea_cart, 60, 6, 1),
    ]
    :gala => [
      call(0, "Big Sal", :piano, 96, 1, 10),
      call(0, "The Maestro", :hurried, 81, 1, 10),
      call(25, "Mme. Zora", :dowager, 66, 3, 10),
      call(40, "Mr. Dash", :hurried, 84, 6, 10),
      call(75, "Judge Amari", :wheelchair, 76, 2, 10),
      call(80, "Mr. Finch", :stroller, 78, 4, 10),
      call(125, "Sal's brother", :piano, 102, 9, 1),
      call(130, "Dr. Vance", :hurried, 72, 7, 1),
      call(135, "Miss Okafor", :stroller, 61, 5, 1),
    ]
    :midnight => [
      call(0, "Mr. Nod", :sleepwalker, 73, 4, 9),
      call(25, "Percy", :tea_cart, 68, 2, 8),
      call(60, "Col. Brandt", :sleepwalker, 104, 10, 1),
      call(66, "Miss Wren", :wheelchair, 52, 6, 3),
      call(115, "Aunt Vi", :sleepwalker, 63, 1, 7),
      call(115, "Mrs. Ito", :sleepwalker, 56, 1, 5),
      call(150, "The Maestro", :hurried, 81, 10, 1),
    ]
  }
}
