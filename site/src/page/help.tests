import test_tabs { css }
import ../testing/tabs { figures, is_paused, open_page }

with test_tabs

test "the keys pause the game, buy a wagon and open the help" {
  tab = open_page()
  tab.press("p")
  expect is_paused(tab)
  tab.press("w")
  expect figures(tab) == ["£92", "0", "17", "60%"]
  tab.press("?")
  expect tab.has_text(
    css(".help"),
    "An empty wagon weighs 8 hundredweight (cwt), and 12 with bread, 18 with timber or 24 with slate.",
  )
  expect tab.has_text(css(".help"), "holds one or two wagons at the head until there are three")
  expect tab.has_text(css(".help"), "Favor one, and free empties go there first")
  expect tab.has_text(css(".help"), "Returns shows the last five whole minutes")
}

test "holding down W buys one wagon" {
  tab = open_page()
  tab.key_down("w")
  for _ in 0..20 { tab.key_repeat("w") }
  tab.key_up("w")
  expect figures(tab) == ["£92", "0", "17", "60%"]
}

test "every shortcut does the same when it's held down as when it's tapped" {
  for command in commands {
    tab = open_page()
    tab.key_down(command.keys)
    tapped = tab.screen()
    for _ in 0..3 {
      tab.key_repeat(command.keys)
      expect tab.screen() == tapped
    }

    tab.close()
  }
}

test "F goes between Fast and Play, and P between Pause and Play" {
  tab = open_page()
  for (key, speed) in [
    ("f", "Fast"),
    ("f", "Play"),
    ("f", "Fast"),
    ("p", "Pause"),
    ("p", "Play"),
    ("p", "Pause"),
    ("f", "Fast"),
  ] {
    tab.press(key)
    expect ["Pause", "Play", "Fast"].filter(label => tab.attribute(label, "aria-pressed") == "true")
      == [speed]
  }
}
