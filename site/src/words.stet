// How the page writes its numbers.

pub fn money(cents: Int) -> Text {
  if cents < 100 { "{cents}¢" } else { "${cents / 100}.{(cents % 100).zero_pad(2)}" }
}

expect [0, 99, 100, 1205].map(money) == ["0¢", "99¢", "$1.00", "$12.05"]

pub fn length(mm: Int) -> Text {
  if mm < 1000 { "{mm} mm" } else { "{(F64(mm) / 1000.0).to_fixed(1)} m" }
}

pub fn step(mm: Int) -> Text {
  if mm == 0 { "level" } else if mm > 0 { "{length(mm)} high" } else { "{length(-mm)} low" }
}

expect [0, 999, -12, -1260].map(step) == ["level", "999 mm high", "12 mm low", "1.3 m low"]

pub fn minutes(seconds: Int) -> Text { "{seconds / 60}:{(seconds % 60).zero_pad(2)}" }

expect [0, 59, 60, 3725].map(minutes) == ["0:00", "0:59", "1:00", "62:05"]

pub fn floor_title(floor: Int) -> Text {
  if floor == 1 { "Lobby" } else { "Floor {floor}" }
}
