// How the page writes its numbers.

pub fn money(cents: Int) -> Text {
  if cents < 100 { "{cents}¢" } else { "${cents / 100}.{(cents % 100).zero_pad(2)}" }
}

expect [0, 99, 100, 1205].map(money) == ["0¢", "99¢", "$1.00", "$12.05"]
