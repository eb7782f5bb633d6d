// Short names for the spots that the tests use most.
import ../game/places { Gallery, Hamlet }
import ../rules/survey { Column, Level, Spot }

pub fn at(column: Column, level: Level) -> Spot { Spot { column, level } }

// The foot and the head of the harbor's incline, as the game opens.
pub const quay = at(13, 0)
pub const landing = at(21, 2)

pub const pentre = Hamlet.pentre.spot
pub const nant_isaf = Hamlet.nant_isaf.spot
pub const fachwen = Hamlet.fachwen.spot
pub const matilda = Gallery.matilda.spot
pub const wellington = Gallery.wellington.spot
