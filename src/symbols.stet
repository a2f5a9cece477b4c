// The symbols that stand for threads, on the screen and on paper.

// They're handed out in this order, so the first few are as unlike each other as possible. Letters
// that could be taken for a shape, a half stitch or another letter are left out.
const glyphs = [
  '●', '+', '△', '■', '○', '★', '=', '◆', '×', '□', '♥', '◇',
  '▲', '☆', '▼', '▽', '◐', '◢', 'A', 'S', 'H', 'Z', 'E', 'U',
  'K', 'N', 'T', 'W', 'C', 'R', 'L', 'Y', 'M', 'G', 'J', 'P',
  'B', 'D', 'F', 'Q', 'V', '2', '3', '4', '5', '6', '7', '8',
  '9', '#', '%', '&', '@', '?', '$', '<', '>', 'a', 'b', 'd',
  'e', 'f', 'g', 'h', 'k', 'm', 'n', 'r', 't', 'y', '!', '*',
]

pub const count = 72

// A position in `glyphs`. Charts are saved with these, so don't reorder that list.
pub type Symbol = u8 where it < count

pub fn glyph(symbol: Symbol) -> Char { glyphs[symbol] }

pub proof fn glyphs_differ(a: Symbol, b: Symbol) { claim a == b or glyph(a) != glyph(b) }

// She may be stitching from pages that were printed long ago. New symbols can only go at the end.
test "each symbol that a saved chart can have still stands for the same character" {
  printed = "●+△■○★=◆×□♥◇▲☆▼▽◐◢ASHZEUKNTWCRLYMGJPBDFQV23456789#%&@?$<>abdefghkmnrty!*"
  expect List.filled_by(72, number => glyph(Symbol(number))) == printed.char_list()
}
