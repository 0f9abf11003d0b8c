// Helpers that read a screen's text.

// The lines that aren't blank, with one space between words.
pub fn lines_on(screen: Str) -> List<Text> {
  screen.lines().filter(line => not line.is_blank()).map(line => line.words().list().join(" "))
}

// The lower rows of her picture and a hut's.
pub const her_coat = "/▛▜\\"
const hut_walls = "▐▛▜▌"

pub fn keeper_on(screen: Str) -> (Int, Int)? { cell_with(screen, her_coat) }

pub fn hut_on(screen: Str) -> (Int, Int)? { cell_with(screen, hut_walls) }

// The first cell of the lake whose lower row is drawn with these characters.
fn cell_with(screen: Str, drawn: Str) -> (Int, Int)? {
  for row, line in screen.lines() {
    (before, after) = line.cut_text(drawn)
    if after is not none { return (before.char_count() / 4, (row - 1) / 2) }
  }

  none
}

// The two rows of characters that are drawn on a cell of the lake.
pub fn cell_on(screen: Str, x: Int, y: Int) -> List<Text> {
  screen.lines()[1 + 2 * y..3 + 2 * y]
    .map(line => line.pad_end(80).char_list()[4 * x..4 * x + 4].map(char => "{char}").join(""))
}
