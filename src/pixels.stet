// Small pictures, drawn with half blocks so that each cell holds two square pixels.
import extra/tui { Color, Frame, Style }

// Paints the whole frame. `color_at` takes a pixel's x and y, and returns none to leave it blank.
pub fn paint(edit frame: Frame, color_at: fn(Int, Int) -> Color?) {
  for row in 0..frame.rows {
    for column in 0..frame.columns {
      match (color_at(column, 2 * row), color_at(column, 2 * row + 1)) {
        (none, none) => {}
        (some(top), none) => frame.put(column, row, "▀", Style { color: top })
        (none, some(bottom)) => frame.put(column, row, "▄", Style { color: bottom })
        (some(top), some(bottom)) => {
          frame.put(column, row, if top == bottom { "█" } else { "▀" }, Style {
            color: top,
            background: bottom,
          })
        }
      }
    }
  }
}

// Draws a sprite in the middle of the frame, as large as it fits. A sprite has a letter for each
// pixel, and its rows are all the same length.
pub fn draw_sprite(edit frame: Frame, sprite: [Text], ink: fn(u8) -> Color?) {
  (width, height) = (sprite[0].size, sprite.size)
  scale = max(min(frame.columns / width, 2 * frame.rows / height), 1)
  left = (frame.columns - width * scale) / 2
  top = (2 * frame.rows - height * scale) / 4 * 2
  paint(edit frame, (x, y) => {
    row = try sprite.get((y - top).floor_div(scale))
    ink(try row.get((x - left).floor_div(scale)))
  })
}

table glyph(digit: u8) -> [Str; 5] {
  '0'  => ["###", "# #", "# #", "# #", "###"]
  '1'  => [" # ", "## ", " # ", " # ", "###"]
  '2'  => ["###", "  #", "###", "#  ", "###"]
  '3'  => ["###", "  #", " ##", "  #", "###"]
  '4'  => ["# #", "# #", "###", "  #", "  #"]
  '5'  => ["###", "#  ", "###", "  #", "###"]
  '6'  => ["###", "#  ", "###", "# #", "###"]
  '7'  => ["###", "  #", "  #", "  #", "  #"]
  '8'  => ["###", "# #", "###", "# #", "###"]
  '9'  => ["###", "# #", "###", "  #", "###"]
  else => ["   ", "   ", "   ", "   ", "   "]
}

// The digits are sized for three of them, so that they don't grow as a price falls below 100.
pub fn draw_number(edit frame: Frame, number: Size, color: Color) {
  digits = "{number}"
  margin = " ".repeat(2 * max(3 - digits.size, 0))
  sprite = List.filled_by(5, row => {
    margin + digits.bytes.map(digit => glyph(digit)[row]).join(" ") + margin
  })

  draw_sprite(edit frame, sprite, pixel => if pixel == '#' { color } else { none })
}

fn drawn(number: Size, size: (Int, Int)) -> List<Text> {
  var frame = Frame.new(size)
  draw_number(edit frame, number, :red)
  frame.text().lines().map(row => "{row.trim_end()}")
}

test "a number is centered, and doubles in size when there's room" {
  expect drawn(147, (11, 3)) == ["▄█  █ █ ▀▀█", " █  ▀▀█   █", "▀▀▀   ▀   ▀"]
  expect drawn(7, (22, 5))[..2] == ["        ██████", "            ██"]
}
