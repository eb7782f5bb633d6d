// What the player can do to the game. session.change is the only way to alter it from here, and
// that sees to the saving.
import widgets/toasts
import ../game/places { Gallery }
import ../game/standing_orders { Order }
import ../rules/survey { Route, Spot }
import ./desk
import ./session

pub fn buy_wagon() { session.change((edit game) => game.buy_wagon()) }

// The new line is picked, so that its brakeman can be watched.
pub fn build(from: Spot, to: Spot) {
  session.change((edit game) => {
    game.build(from, to)
    if game.railway.lines.last() is some(line) { desk.pick(:line(line.route)) }
  }) catch objection {
    toasts.show("{objection.reason}.")
  }
}

pub fn dismantle(route: Route) {
  session.change((edit game) => {
    game.dismantle(route)
    desk.pick(none)
  })
}

pub fn set_sluice(route: Route, is_open: Bool) {
  session.change((edit game) => game.set_sluice(route, is_open))
}

pub fn switch_sets(route: Route, is_on: Bool) {
  session.change((edit game) => game.switch_sets(route, is_on))
}

pub fn give_order(gallery: Gallery, order: Order) {
  session.change((edit game) => game.give_order(gallery, order))
}
