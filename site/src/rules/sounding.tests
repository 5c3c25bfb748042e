import ./hex { middle }

fn with_middle(word: Str) -> Text { "{".. ".repeat(45)}{word}{" ..".repeat(45)}" }

test "a peak brings its slopes with it" {
  seabed = parse(with_middle("F2")) else panic("unreadable")
  expect seabed.grounds[middle] == Ground { material: :clay, feature: :forest }
  expect seabed.heights[middle..middle + 6] == [2, 0, -1, -2, -3, -3]
}

test "a small letter gives a depth" {
  seabed = parse(with_middle("w1")) else panic("unreadable")
  expect seabed.grounds[middle] == Ground { material: :sand, feature: :wreck }
  expect seabed.heights[middle] == -1
}

test "a text with a mistake in it is refused" {
  word = each("", ".. ..", "x1", "s", "s4", "R7", "é1")
  expect parse(with_middle(word)) is none
}
