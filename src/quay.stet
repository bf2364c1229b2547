// A view of Gannet Quay, whose sky brightens as the morning goes on.
import extra/tui { Color, Frame }
import ./pixels

// From night to the glow on the horizon. These are numbered colors, because a blend of exact ones
// turns gray on a terminal that has only 256.
const sky: [u8; 12] = [17, 17, 18, 54, 54, 90, 126, 132, 168, 174, 210, 216]

// The sky shows this many of those colors at once, and moves along them as the light grows.
const bands = 8

// `#` is a silhouette, `*` a lamp, and `w` and `r` are white and red paint.
const town: List<Text> = [
  "   #                          ",
  "  ***                         ",
  "  rrr         #               ",
  "  www    ##  ###   #          ",
  "  rrr   #########  ####       ",
  "  www   #*##*#*## ##*###      ",
  "########################## # #",
  "############################# ",
]

const boat: List<Text> = [
  "     #       ",
  "    ##  *    ",
  "   # # ww    ",
  "#    # w*w   ",
  " rrrrrrrrrrr ",
  "  #########  ",
]

// `light` goes from 0 in the dark to 100 at sunrise.
pub fn draw(edit frame: Frame, light: Int) {
  (width, height) = (frame.columns, 2 * frame.rows)
  horizon = max(height - 3, 1)
  darkest = (sky.size - bands) * light / 100
  (sun_x, sun_y) = (width * 3 / 5, horizon + 3 - light / 18)

  pixels.paint(edit frame, (x, y) => {
    if ink(town, x, y - horizon + 7) is some(color) { return color }
    for boat_x in [width * 2 / 5, width * 4 / 5] {
      if ink(boat, x - boat_x, y - horizon + 5) is some(color) { return color }
    }

    if y >= horizon {
      is_glinting = (x - sun_x).abs() < 7 - 2 * (y - horizon) and (x + 2 * y) % 4 != 0
      return Color.numbered(if is_glinting { sky[darkest + bands - 1] } else { 24 })
    }

    if (x - sun_x).pow(2) + (y - sun_y).pow(2) < 12 { return Color.numbered(222) }
    is_star = light < 50 and y < horizon / 2 and (x * x * 7 + x * y * 13 + y * 29) % 67 == 3
    Color.numbered(if is_star { 146 } else { sky[darkest + bands * y / horizon] })
  })
}

fn ink(sprite: [Text], x: Int, y: Int) -> Color? {
  match try (try sprite.get(y)).get(x) {
    '#' => Color.numbered(233)
    '*' => Color.numbered(221)
    'w' => Color.numbered(252)
    'r' => Color.numbered(124)
    else => none
  }
}

test "the view fills a frame of any size, at any hour" {
  var frame = Frame.new((each(1, 80, 200), each(1, 6, 30)))
  draw(edit frame, each(0, 49, 100))
  expect not frame.text().contains(" ")
}
