// Each trunk has a color, which everything that goes through it wears. Red is kept for jams.
import shading { Rgb, srgb }
import ../tree { Trunk }

const trunk_colors = [srgb(0x35e89a), srgb(0x3aaaff), srgb(0xb57aff), srgb(0xffc233)]

pub const jam = srgb(0xff3324)
pub const bark = srgb(0x191120)
pub const candle = srgb(0xffe2b0)

pub fn of_trunk(trunk: Trunk) -> Rgb { trunk_colors[trunk] }
