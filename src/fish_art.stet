// A picture of each species. `b` is its back, `m` its markings, `w` its belly, `f` a fin or a leg,
// and `e` an eye.
import extra/tui { Color, Frame }
import ./fish { Crate, Species }
import ./pixels

const mackerel: List<Text> = [
  "           ff             ",
  "       bbbffff    f     ff",
  "   bbmbbmbbmbbmbbbb    ff ",
  " bbebbmbbmbbmbbmbbmbbbff  ",
  "wwwwwbwwwwwwwwwwwwwwwwff  ",
  "  wwwwwffwwwwwwwwww    ff ",
  "      wwffwwww    f     ff",
  "                          ",
]

const plaice: List<Text> = [
  "        ffffffff          ",
  "     ffbbbbbbbbbbff       ",
  "   bbbbbmbbbbmbbbbbf   fff",
  " bbebbbbbbbmbbbbmbbbbbffff",
  "bbbbebbmbbbbbbmbbbbbbbffff",
  "  bbbbbbbbmbbbbbbmbf   fff",
  "     ffbbbbbbbbbbff       ",
  "        ffffffff          ",
]

const cod: List<Text> = [
  "       fff  fff  ff       ",
  "    bbbbbbbbbbbbbff    fff",
  "  bbbbmbbbmbbbmbbbbbb ffff",
  "bbbebbbbmbbbmbbbmbbbbbffff",
  "  bbbbwfwwwwwwwwwwwbb ffff",
  "wwwwwwwffwwwwwwwwww    fff",
  " w  wwwwwwwwwff ff        ",
  " w      f                 ",
]

const crab: List<Text> = [
  "   mm m            m mm   ",
  "   bbbb   e    e   bbbb   ",
  "    bb   bbbbbbbb   bb    ",
  "     bbbbbbbbbbbbbbbb     ",
  "   fffbbbbbbbbbbbbbbfff   ",
  "  f  ffbwwwwwwwwwwbff  f  ",
  "    f  f wwwwwwww f  f    ",
  "    f  f          f  f    ",
]

const turbot: List<Text> = [
  "        fffffff           ",
  "     ffbbbwbbbbbff        ",
  "    bbbbmbbbbmbbbbf  fff  ",
  "  bbebbbbbbwbbbbwbbbffff  ",
  "  bbbebwbbmbbbmbbbbbffff  ",
  "    bbbbbbbbwbbbbmf  fff  ",
  "     ffbbmbbbbbbff        ",
  "        fffffff           ",
]

fn sprite(species: Species) -> read List<Text> {
  match species {
    :mackerel => mackerel
    :plaice => plaice
    :cod => cod
    :crab => crab
    :turbot => turbot
  }
}

// The back, markings, belly and fins, as numbered colors.
table palette(species: Species) -> [u8; 4] {
  :mackerel => [37, 18, 253, 67]
  :plaice   => [94, 208, 223, 137]
  :cod      => [101, 58, 252, 65]
  :crab     => [166, 238, 216, 130]
  :turbot   => [144, 95, 230, 102]
}

// Tired fish has lost its color.
const tired_palette: [u8; 4] = [244, 240, 248, 242]

pub fn draw(edit frame: Frame, crate: Crate) {
  colors = if crate.freshness == :tired { tired_palette } else { palette(crate.species) }
  pixels.draw_sprite(edit frame, sprite(crate.species), pixel => {
    if pixel == 'e' { Color.numbered(231) } else { Color.numbered(colors[try "bmwf".find(pixel)]) }
  })
}

test "every picture fits the crate's panel on the smallest screen" {
  rows = sprite(each(Species.all))
  expect rows.size == 8 and rows.all(row => row.size == 26)
}
