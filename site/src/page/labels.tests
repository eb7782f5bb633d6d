// The whole page, and the marks and tags that are pinned to its mountain.
import test_tabs { css }
import ../game/places { Gallery, Hamlet }
import ../rules/survey
import ../testing/games { at_minute, at_second, play }
import ../testing/spots { fachwen, matilda, nant_isaf, pentre }
import ../testing/tabs { desktop, figures, open_paused }

with test_tabs

test "the names of the villages that have no bread are marked" {
  set_time_limit(8m)
  tab = open_paused(desktop, at_second(1))
  expect tab.texts(css(`.name:has([aria-label="No bread"])`))
    == ["Nant Isaf", "Fachwen", "Bryn Oer"]
}

test "once the tarn is dry, the inclines that are waiting for water say so" {
  set_time_limit(8m)
  var game = at_minute(5)
  for (a, b) in [(matilda, Hamlet.bryn_oer.spot), (pentre, fachwen), (pentre, nant_isaf)] {
    game.build(a, b)
    game.set_sluice(survey.survey(a, b), true)
  }

  for gallery in [Gallery.matilda, :wellington] { game.give_order(gallery, :rest) }
  play(edit game, 6 * 60)
  tab = open_paused(desktop, game)
  expect figures(tab) == ["£311", "76", "16", "1%"]
  expect tab.texts(css(".filling, .stalled")) == ["Tarn dry", "Tarn dry"]
}
