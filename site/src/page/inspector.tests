// The whole page, as a panel tells of its place or line, and takes the player's orders.
import test_tabs { BrowserTab, css, wait }
import ../game/game { Game }
import ../testing/colors { drawn }
import ../testing/games { all_switches, at_second, last_wagon_waiting, play, save_of, shut_line }
import ../testing/spots { nant_isaf, pentre }
import ../testing/tabs {
  Screen, desktop, figures, marked_quarries, open_page, open_paused, pick_line, saved_game,
}

with test_tabs

test "a village's panel tells how it's doing, and so does the harbor's" {
  set_time_limit(8m)
  (seconds, place, report) = each(
    (
      1,
      "Pentre",
      "2 houses, whose men work at Matilda and Wellington. They have bread, and build with any timber that comes.",
    ),
    (42, "Harbor", "The ship is at sea. Slate on the quay: 2."),
  )

  tab = open_paused(desktop, at_second(seconds))
  tab.press_in(place, "enter")
  expect tab.texts(css(".report")) == [report]
}

test "a jammed incline calls for water, and its panel tells what it lacks" {
  set_time_limit(8m)
  var game = Game()
  game.build(pentre, nant_isaf)
  play(edit game, 180)
  tab = open_paused(desktop, game)
  expect shut_line(game).is_jammed() and tab.is_visible("Send water")

  pick_line(tab, "Pentre", "Nant Isaf")
  expect tab.texts(css("#inspector p")) == [
    "What's at the head is 3 cwt too light to roll. Water would do it.",
    "Down: 12",
    "Up: 0 + 14 friction",
    "Rope: 80 cwt",
    "Waiting: 1 at the head, 0 at the foot",
  ]
}

// ## Orders

fn pressed_order(tab: BrowserTab) -> List<Text> { tab.texts(css(".orders [aria-pressed=true]")) }

test "the keyboard gives a quarry its order, which shows on its label and is saved" {
  set_time_limit(8m)
  tab = open_page(screen: drawn)
  tab.click("Pause")
  tab.press_in("Pentre", "enter")
  expect tab.count(css(".orders")) == 0 and marked_quarries(tab) == []

  tab.press_in("Matilda", "enter")
  expect tab.texts(css(".orders button")) == ["Favor", "Usual", "Rest"]
  expect pressed_order(tab) == ["Usual"]
  tab.press_in("Rest", "enter")
  for quarry in ["California", "Australia"] {
    tab.press_in(quarry, "enter")
    tab.press_in("Favor", "space")
    expect pressed_order(tab) == ["Favor"]
    expect marked_quarries(tab) == ["Matilda Resting", "{quarry} Favored"]
  }

  expect saved_game(tab).order_for(:australia) == :favor and figures(tab)[0] == "£100"
  tab.reload()
  wait(400ms)
  expect marked_quarries(tab) == ["Matilda Resting", "Australia Favored"]
  tab.click("New game")
  tab.click("Start again")
  expect marked_quarries(tab) == []
}

// ## Sets of three

const sets_switch = "Make up sets of three"

test "the keyboard works an incline's switch, which is saved, and is off once it's rebuilt" {
  set_time_limit(8m)
  tab = open_page(screen: drawn)
  tab.click("Pause")
  pick_line(tab, "Pentre", "Landing 2/21")
  expect tab.is_visible("The ponies are at work.") and not tab.is_visible(sets_switch)

  pick_line(tab, "Matilda", "Landing 2/21")
  expect tab.is_visible(sets_switch) and not tab.is_checked(sets_switch)
  tab.press_in("Draw water when stalled", "tab")
  tab.press("space")
  expect tab.is_checked(sets_switch) and figures(tab)[0] == "£100"
  expect all_switches(saved_game(tab)) == [false, true, false, false]
  pick_line(tab, "Harbor", "Landing 2/21")
  expect not tab.is_checked(sets_switch)

  tab.reload()
  wait(400ms)
  pick_line(tab, "Matilda", "Landing 2/21")
  expect tab.is_checked(sets_switch)
  tab.click(css(".inspector > button"))
  tab.press_in("Matilda", "enter")
  tab.click(css(".choices button", showing: "Build to Landing 2/21"))
  expect not tab.is_checked(sets_switch)
}

test "on a narrow phone, the panel tells of a set, and a finger on the switch lets it go" {
  set_time_limit(8m)
  var game = last_wagon_waiting()
  play(edit game, 30)
  tab = open_page(screen: Screen { width: 320, height: 640, has_touch: true }, saved: save_of(game))
  pick_line(tab, "Landing 2/21", "Matilda")
  expect tab.texts(css(".report")) == ["Making up a set: 1 of 3 wagons."]
  expect not tab.overflows_horizontally(css("#inspector"))

  tab.tap(sets_switch)
  shown = tab.bounding_box(css("label", text: sets_switch))
  expect shown.x >= 0.0 and shown.x + shown.width <= 320.0
  expect shown.y + shown.height <= tab.bounding_box(css(".toolbar")).y
  tab.tap("Play")
  wait(400ms)
  expect tab.texts(css(".report")) == ["Lowering 1 slate, with nothing to lift."]
}
