// The colors that the things on the mountain share.
import shading { srgb }

pub const iron = srgb(0x25242b)
pub const rust = srgb(0xb8432c)
pub const slate = srgb(0x6a70b0)
pub const pale_slate = srgb(0xa9b0e4)
pub const roof = srgb(0x4a4e68)
pub const stone = srgb(0x77747c)
pub const gravel = srgb(0xc4bdb0)
pub const wood = srgb(0x6b4a30)
pub const log = srgb(0xb87a3c)
pub const sawn = srgb(0xecc488)
pub const crust = srgb(0xf2bb4e)
pub const linen = srgb(0xf6f0e0)
pub const water = srgb(0x3cb9f2)
pub const skin = srgb(0xe8b48e)
pub const lamplight = srgb(0xffc266)
