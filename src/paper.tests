// Reads a PDF back as the marks that a printer would put on paper. It follows the PDF standard and
// uses none of src/pdf, so that a slip there shows. It panics at anything that it doesn't know.
import ./shades { Rgb, black, white }

// In points from the top left of the paper.
pub type Spot = (F64, F64)

pub fn distance(a: Spot, b: Spot) -> F64 { (a.0 - b.0).hypot(a.1 - b.1) }

pub data Frame { left: F64, top: F64, right: F64, bottom: F64 }

pub fn Frame.has(self, at: Spot) -> Bool { @left <= at.0 <= @right and @top <= at.1 <= @bottom }

// A mark shows only inside `clip`, and covers the marks that have a lower `layer`.
pub data Ink { color: Rgb, clip: Frame, layer: Int }

pub data Fill { area: Frame, ink: Ink }

// Its ends are round, so one with no length is a disc.
pub data Stroke { from: Spot, to: Spot, thickness: F64, ink: Ink }

// Two stamps look alike if they have the same `drawing`.
pub data Stamp { drawing: Text, center: Spot, size: F64, ink: Ink }

// `start` is the left end of the baseline.
pub data Label { text: Text, start: Spot, size: F64, ink: Ink }

pub data Leaf {
  edges: Frame,
  fills: List<Fill> = [],
  strokes: List<Stroke> = [],
  boxes: List<Frame> = [],
  stamps: List<Stamp> = [],
  labels: List<Label> = [],
}

pub fn Stroke.is_disc(self) -> Bool { @from == @to }

pub fn Stroke.covers(self, at: Spot) -> Bool {
  (across, down) = (@to.0 - @from.0, @to.1 - @from.1)
  reach = (at.0 - @from.0) * across + (at.1 - @from.1) * down
  part = if @is_disc() { 0.0 } else { (reach / (across * across + down * down)).clamp(0.0, 1.0) }
  distance(at, (@from.0 + part * across, @from.1 + part * down)) <= @thickness / 2.0
}

// The ink of the topmost fill or stroke at this spot.
pub fn Leaf.ink_at(self, at: Spot) -> Ink {
  var top = Ink { color: white, clip: @edges, layer: -1 }
  for ink in @fills.filter_map(fill => if fill.area.has(at) { fill.ink } else { none })
      + @strokes.filter_map(stroke => if stroke.covers(at) { stroke.ink } else { none }) {
    if ink.clip.has(at) and ink.layer > top.layer { top = ink }
  }

  top
}

// The labels that are level with `y`, from left to right, with | between them.
pub fn Leaf.words_at(self, y: F64) -> Text {
  @labels
    .filter(label => label.start.1 - label.size <= y <= label.start.1)
    .sorted_by(label => label.start.0)
    .map(label => label.text)
    .join("|")
}

pub fn Leaf.label(self, beginning: Str) -> Label? {
  @labels.first_where(label => label.text.starts_with(beginning))
}

// Returns the pages in the order that they're printed.
pub fn leaves(file: Str) -> List<Leaf> {
  start = whole(between(file, "startxref\n", "\n"))
  offsets = between(file[start..], "f \n", "trailer").lines().map(line => whole(line[..10]))
  objects = offsets.map(offset => Text(between(file[offset..], " 0 obj\n", "\nendobj")))
  catalog = linked(objects, file[start..], "/Root ")
  tree = linked(objects, catalog, "/Pages ")
  kids = between(tree, "/Kids [", " 0 R]").split_text(" 0 R ").map(kid => whole(kid))
  if whole(between(tree, "/Count ", " ")) != kids.size { panic("the pages are miscounted") }
  kids.map(kid => read_page(objects, objects[kid - 1]))
}

fn between(text: Str, before: Str, after: Str) -> Text {
  (_, some(rest)) = text.cut_text(before) else panic("there's no {before}")
  (found, some(_)) = rest.cut_text(after) else panic("there's no {after}")
  found
}

fn whole(text: Str) -> Int { text.to_int() else panic("{text} isn't a whole number") }

// Returns the object that the dictionary has under this key.
fn linked(objects: [Text], dictionary: Str, key: Str) -> Text {
  objects[whole(between(dictionary, key, " 0 R")) - 1]
}

fn stream(object: Str) -> Text {
  (_, some(rest)) = object.cut_text("stream\n") else panic("it isn't a stream")
  length = whole(between(object, "/Length ", " "))
  if rest[length..] != "\nendstream" { panic("a stream has the wrong length") }
  rest[..length]
}

// Requires the page or stamp to have this font, in the face and encoding that the tests assume.
fn check_font(objects: [Text], user: Str, name: Str) {
  font = between(linked(objects, user, "/Font "), "{name} <<", ">>")
  if not (font.contains("/BaseFont /Helvetica") and font.contains("/WinAnsiEncoding")) {
    panic("{name} isn't Helvetica")
  }
}

// A stamp shows only what's inside its box, which is taken to be 10 wide around its center.
fn read_stamp(objects: [Text], form: Str) -> Text {
  if between(form, "/BBox [", "]") != "-5 -5 5 5" { panic("a stamp has the wrong box") }
  check_font(objects, form, "/Plain")
  stream(form)
}

// What the operators q and Q save and restore. `origin` and `scale` apply only to stamps.
data Pen {
  clip: Frame,
  fill: Rgb = black,
  stroke: Rgb = black,
  thickness: F64 = 1.0,
  has_round_ends: Bool = false,
  origin: Spot = (0.0, 0.0),
  scale: F64 = 1.0,
}

fn read_page(objects: [Text], page: Str) -> Leaf {
  [width, height] = between(page, "/MediaBox [0 0 ", "]").words().map(side => F64(whole(side)))
    else panic("a page has two sides")

  edges = Frame { left: 0.0, top: 0.0, right: width, bottom: height }
  stamp_names = linked(objects, page, "/XObject ")
  var leaf = Leaf { edges }, pen = Pen { clip: edges }, saved = List<Pen>()
  var numbers = List<F64>(), name = "", text = "", size = 0.0, from = (0.0, 0.0), to = from
  var rectangle: Frame? = none
  for layer, token in tokens(stream(linked(objects, page, "/Contents "))) {
    if token.to_float() is some(number) {
      numbers.push(number)
      continue
    }

    if token.starts_with("/") {
      name = token
      continue
    }

    if token.starts_with("(") {
      text = token[1..]
      continue
    }

    ink = Ink { color: pen.fill, clip: pen.clip, layer }
    match (token[..], numbers[..]) {
      ("q", []) => saved.push(pen)
      ("Q", []) => pen = saved.pop() else panic("Q has no q")
      ("rg", [r, g, b]) => pen.fill = color(r, g, b)
      ("RG", [r, g, b]) => pen.stroke = color(r, g, b)
      ("w", [thickness]) => pen.thickness = thickness
      ("m" | "Td", [x, y]) => from = (x, height - y)
      ("l", [x, y]) => to = (x, height - y)
      ("re", [x, y, wide, tall]) => {
        rectangle = Frame { left: x, top: height - y - tall, right: x + wide, bottom: height - y }
      }
      ("f", []) => leaf.fills.push(Fill { area: rectangle.take() else panic("no path"), ink })
      ("W", []) => pen.clip = rectangle.take() else panic("no path")
      ("S", []) => match rectangle.take() {
        some(area) => leaf.boxes.push(area)
        none if not pen.has_round_ends => panic("a line has square ends, so a disc wouldn't show")
        none => leaf.strokes.push(Stroke {
          from,
          to,
          thickness: pen.thickness,
          ink: Ink { ..ink, color: pen.stroke },
        })
      }
      ("cm", [a, b, c, d, x, y]) if a == d and b == 0.0 and c == 0.0 => {
        (pen.origin, pen.scale) = ((x, height - y), a)
      }
      ("Do", []) => {
        drawing = read_stamp(objects, linked(objects, stamp_names, "{name} "))
        leaf.stamps.push(Stamp { drawing, center: pen.origin, size: 10.0 * pen.scale, ink })
      }
      ("Tf", [points]) => {
        check_font(objects, page, name)
        size = points
      }
      ("Tj", []) => leaf.labels.push(Label { text, start: from, size, ink })
      ("J", [style]) => pen.has_round_ends = style == 1.0
      ("j", [_]) => {}
      ("BT" | "ET" | "n", []) => {}
      else => panic("can't read {numbers} {token}")
    }

    numbers.clear()
  }

  leaf
}

fn color(red: F64, green: F64, blue: F64) -> Rgb {
  Rgb { red: level(red), green: level(green), blue: level(blue) }
}

fn level(part: F64) -> u8 {
  u8((part * 255.0).round().to_int(0, 255) else panic("it's no color"))
}

// A string is one token, which keeps its opening bracket and has its escapes undone.
fn tokens(operators: Str) -> List<Text> {
  operators.lines().flat_map(line => {
    (before, rest) = line.cut('(')
    var found = before.words().map(word => Text(word))
    if rest is some(tail) {
      (inside, some(after)) = tail.cut_last(')') else panic("a string doesn't end")
      found.push("(" + unescaped(inside))
      found.append(after.words().map(word => Text(word)))
    }

    found
  })
}

// Of the characters where Windows-1252 differs from Latin-1, this knows only the dash.
fn unescaped(text: Str) -> Text {
  (plain, some(rest)) = text.cut('\\') else return text
  code = rest.first_bytes(3).parse_digits(8) else return plain + rest[..1] + unescaped(rest[1..])
  "{plain}{if code == 150 { '–' } else { Char(u8(code)) }}{unescaped(rest[3..])}"
}
