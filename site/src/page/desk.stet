// Which panel is open: that of the place or the line that's been picked, or else the returns.
import ../rules/survey { Route, Spot }

pub type Pick = ledge(Spot) | line(Route)

pub var picked: Pick? = none

// The returns make way for the panel of whatever is picked, and come back when that's closed.
var has_opened_returns = false
pub live is_showing_returns = @has_opened_returns and @picked is none

pub fn pick(chosen: Pick?) { @picked = chosen }

pub fn toggle_returns() {
  @has_opened_returns = not @is_showing_returns
  @picked = none
}

pub fn close_panel() {
  if @is_showing_returns {
    @has_opened_returns = false
    Window.focus("returns-button")
  }

  @picked = none
}

pub fn clear() { (@picked, @has_opened_returns) = (none, false) }
