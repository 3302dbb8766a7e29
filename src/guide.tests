import ./view { screen_after }

test "? shows the guide, and the key that closes it does nothing else" {
  expect screen_after("?").contains("You are an olm")
  expect screen_after("?l") == screen_after("")
}

test "the guide explains a way that's in doubt" {
  expect screen_after("?").contains(". ? .  opened, but may have silted up")
}

test "the guide explains e and w" {
  guide_page = screen_after("?")
  expect guide_page.contains("f s n p e") and guide_page.contains("passage change or meal")
  expect guide_page.contains("w stays a month anyway")
}

test "the guide explains mud and o, and its last row fits" {
  rows = screen_after("?").lines()
  expect rows.any(row => row.contains("for 7 years. You can't nest in mud."))
  expect rows.any(row => row.contains("╰░4░╯  muddy: settles in 4 years"))
  expect rows.any(row => row.starts_with("  o ") and row.contains("is muddied, or settles"))
  expect rows[23].contains("w stays a month anyway")
}
