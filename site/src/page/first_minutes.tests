// The example in README.md, which has to go just as it's told there.
import test_tabs { becomes_true, css, wait }
import ../game/places { Gallery }
import ../testing/games { at_second, play_until, shut_line }
import ../testing/spots { matilda }
import ../testing/tabs { desktop, middle, name_box, open_page, panels, point_at }

test "a new player joins California, and sends it water" with test_tabs {
  set_time_limit(8m)
  tab = open_page(screen: desktop)
  (from, to) = (name_box(tab, "Matilda"), name_box(tab, "California"))
  point_at(tab, (middle(from).0, from.y - 6.0))
  tab.pointer_down()
  point_at(tab, (middle(to).0, to.y - 6.0))
  expect tab.texts(css(".verdict")) == ["Incline, £37 · friction 4 · rope 98 cwt"]
  tab.pointer_up()
  wait(200ms)
  expect panels(tab) == ["California to Matilda"]
  expect tab.has_text(css(".toasts"), "Open California: done. The directors send £20.")

  expect becomes_true(60s, () => tab.is_visible("Send water"))
  expect tab.has_text(css(".report"), "needs 13 cwt more at the head")

  tab.click("Send water")
  wait(4s)
  expect tab.texts(css(".report")) == ["Lowering water, lifting 1 empty."]
  wait(7s)
  expect tab.has_text(css(".toasts"), "Lift a wagon to California: done. The directors send £30.")

  wait(3s)
  expect tab.texts(css(".report")) == ["Lowering 1 slate, lifting 1 empty."]
  expect tab.texts(css(".goal h2")) == ["Get bread to Fachwen"]
}

test "it goes the same way if he's slow to build, or to send the water" {
  set_time_limit(120s)
  var game = at_second(each(0..120))
  game.build(matilda, Gallery.california.spot)
  expect play_until(edit game, 60, now => shut_line(now).is_stalled())
  for _ in 0..each(0, 100, 900) { game.step() }
  expect shut_line(game).shortfall() == 13

  game.set_sluice(shut_line(game).route, true)
  expect play_until(edit game, 11, now => now.next_goal() == :feed_fachwen)
  expect play_until(edit game, 15, now => shut_line(now).run is not none)
  run = shut_line(game).run else panic("there's no run")
  expect run.down.map(wagon => wagon.cargo) == [:slate] and run.water == 0

  // One wagon of slate can lift two empties, and a slow player has let more of them queue up.
  expect 1 <= run.up.size <= 2 and run.up.all(wagon => wagon.cargo is none)
}
