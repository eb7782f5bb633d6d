// The classes and ids by which things on the page are found, to be measured. Each view takes its
// own from here, so renaming one can't leave the code looking for the old name.
import ../rules/survey { Spot }

// The label that gives a new line's price, or says why it can't be built.
pub const verdict: Literal = "verdict"

// The name of a named place. A landing's label has another class.
pub const place_name: Literal = "name"

pub fn name_id(spot: Spot) -> HtmlName { "name-{spot.level}-{spot.column}" }

// All that can lie over the mountain. The last two are drawn by Stet's own parts, so it's a test
// that notices if their classes change.
pub table Cover | class: Literal {
  ledger        | "ledger"
  inspector     | "inspector"
  toolbar       | "toolbar"
  zoom_buttons  | "zoomable-buttons"
  notices       | "toasts"
}
