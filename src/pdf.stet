// Writes a PDF of lines, boxes, Helvetica text and stamps. Positions are in points from the top
// left of the page.
import ./setup { Paper }
import ./shades { Rgb }

pub type Spot = (F64, F64)

pub type Align = left | center | right

// Text that's wider than `room` is made smaller to fit.
pub data Lettering { size: F64, is_bold: Bool = false, align: Align = :left, room: F64? = none }

// One page, as PDF's drawing operators.
pub type Sheet { pub readonly paper: Paper, pub readonly operators: Text = "" }

pub fn Sheet.new(paper: Paper) -> Sheet { Sheet { paper } }

fn number(value: F64) -> Text { value.to_fixed(2) }

fn Sheet.spot(self, at: Spot) -> Text { "{number(at.0)} {number(F64(@paper.height) - at.1)}" }

fn Sheet.rectangle(self, from: Spot, to: Spot) -> Text {
  "{@spot((from.0, to.1))} {number(to.0 - from.0)} {number(to.1 - from.1)} re"
}

// Sets the color of all that's drawn next.
pub fn Sheet.color(edit self, color: Rgb) {
  channels =
    [color.red, color.green, color.blue].map(each => (F64(each) / 255.0).to_fixed(3)).join(" ")
  @operators.add("{channels} rg {channels} RG\n")
}

pub fn Sheet.fill_box(edit self, from: Spot, to: Spot) {
  @operators.add("{@rectangle(from, to)} f\n")
}

pub fn Sheet.box(edit self, from: Spot, to: Spot, thickness: F64) {
  @operators.add("{number(thickness)} w {@rectangle(from, to)} S\n")
}

pub fn Sheet.line(edit self, from: Spot, to: Spot, thickness: F64) {
  @operators.add("{number(thickness)} w {@spot(from)} m {@spot(to)} l S\n")
}

// Shows only the part of what `draw` draws that's inside the box.
pub fn Sheet.clipped(edit self, from: Spot, to: Spot, draw: fn(edit Sheet)) {
  @operators.add("q {@rectangle(from, to)} W n\n")
  draw(edit self)
  @operators.add("Q\n")
}

// Draws one of the document's stamps, `size` points wide, around this center.
pub fn Sheet.stamp(edit self, which: Int, center: Spot, size: F64) {
  scale = number(size / 10.0)
  @operators.add("q {scale} 0 0 {scale} {@spot(center)} cm /S{which} Do Q\n")
}

// `at` is on the baseline.
pub fn Sheet.text(edit self, at: Spot, text: Str, lettering: Lettering) {
  // Bold letters are up to a tenth wider.
  ems = width(text) * if lettering.is_bold { 1.1 } else { 1.0 }
  size = if lettering.room is some(room) and ems * lettering.size > room {
    room / ems
  } else {
    lettering.size
  }

  x = match lettering.align {
    :left => at.0
    :center => at.0 - ems * size / 2.0
    :right => at.0 - ems * size
  }

  font = if lettering.is_bold { "Bold" } else { "Plain" }
  @operators.add("BT /{font} {number(size)} Tf {@spot((x, at.1))} Td {string(text)} Tj ET\n")
}

// Returns the operators of a stamp that's one character.
pub fn character_stamp(char: Char) -> Text {
  baseline = if char is 'g' | 'y' {
    "-1.6"
  } else if char is 'a' | 'e' | 'm' | 'n' | 'r' {
    "-2.3"
  } else {
    "-3"
  }

  "BT /Plain 8.5 Tf {number(width("{char}") * -4.25)} {baseline} Td {string("{char}")} Tj ET"
}

// The widths of Helvetica's ASCII characters from the space on, in thousandths of its size.
const widths = [
  278, 278, 355, 556, 556, 889, 667, 191, 333, 333, 389, 584, 278, 333, 278, 278,
  556, 556, 556, 556, 556, 556, 556, 556, 556, 556, 278, 278, 584, 584, 584, 556,
  1015, 667, 667, 722, 722, 667, 611, 778, 722, 278, 500, 667, 556, 833, 722, 778,
  667, 778, 722, 667, 611, 722, 667, 944, 667, 667, 611, 278, 278, 278, 469, 556,
  333, 556, 556, 500, 556, 556, 278, 556, 556, 222, 222, 500, 222, 833, 556, 556,
  556, 556, 333, 500, 278, 556, 500, 722, 500, 500, 500, 334, 260, 334, 584,
]

// Other characters are taken to be as wide as a capital.
fn width(text: Str) -> F64 {
  F64(text.char_list().sum(char => widths.get(Int(char) - 32) else 722)) / 1000.0
}

// The characters of Windows-1252 from 128 on, where it differs from Latin-1.
const upper_codes = "€?‚ƒ„…†‡ˆ‰Š‹Œ?Ž??‘’“”•–—˜™š›œ?žŸ"

// Writes text as a PDF string. The standard fonts have only Windows-1252, so the rest becomes ?.
fn string(text: Str) -> Text {
  var written = "("
  for char in text.chars {
    match char {
      '(' | ')' | '\\' => written.add("\\{char}")
      ' '..='~' => written.push_char(char)
      _ if 160 <= Int(char) <= 255 => written.add("\\{Int(char).to_radix(8, 3)}")
      else => written.add(match upper_codes.char_list().find(char) {
        some(at) => "\\{(128 + at).to_radix(8, 3)}"
        none => "?"
      })
    }
  }

  written + ")"
}

// Whether any of its characters would be replaced by ?.
pub fn loses_letters(text: Str) -> Bool { string(text).count("?") > text.count("?") }

// A file that's being written. Objects are numbered from 1, in the order that they're added.
type Writer { text: Text = "%PDF-1.4\n", offsets: List<Size> = [] }

fn Writer.object(edit self, body: Str) {
  @offsets.push(@text.size)
  @text.add("{@offsets.size} 0 obj\n{body}\nendobj\n")
}

fn Writer.stream(edit self, entries: Str, contents: Str) {
  @object("<< {entries}/Length {contents.size} >>\nstream\n{contents}\nendstream")
}

fn font(name: Str) -> Text {
  "<< /Type /Font /Subtype /Type1 /BaseFont /{name} /Encoding /WinAnsiEncoding >>"
}

// Returns the whole file. Each stamp is the operators of a drawing from -5 to 5, with y upward.
pub fn document(sheets: [Sheet], stamps: [Text]) -> Text {
  // The first four objects are the catalog, the list of pages, the fonts and the stamps' names.
  first_stamp = 5
  first_page = first_stamp + stamps.size
  kids = List.filled_by(sheets.size, at => "{first_page + 2 * at} 0 R").join(" ")
  names = List.filled_by(stamps.size, at => "/S{at} {first_stamp + at} 0 R").join(" ")

  var file = Writer {}
  file.object("<< /Type /Catalog /Pages 2 0 R >>")
  file.object("<< /Type /Pages /Count {sheets.size} /Kids [{kids}] >>")
  file.object("<< /Plain {font("Helvetica")} /Bold {font("Helvetica-Bold")} >>")
  file.object("<< {names} >>")
  for drawing in stamps {
    file.stream(
      "/Type /XObject /Subtype /Form /BBox [-5 -5 5 5] /Resources << /Font 3 0 R >> ",
      drawing,
    )
  }

  for at, sheet in sheets {
    size = "/MediaBox [0 0 {sheet.paper.width} {sheet.paper.height}]"
    resources = "/Resources << /Font 3 0 R /XObject 4 0 R >>"
    file.object(
      "<< /Type /Page /Parent 2 0 R {size} {resources} /Contents {first_page + 2 * at + 1} 0 R >>"
    )
    file.stream("", "1 J 1 j\n{sheet.operators}")  // Lines have round ends and corners.
  }

  (index_start, count) = (file.text.size, file.offsets.size + 1)
  file.text.add("xref\n0 {count}\n0000000000 65535 f \n")
  for offset in file.offsets { file.text.add("{offset.zero_pad(10)} 00000 n \n") }
  file.text.add("trailer\n<< /Size {count} /Root 1 0 R >>\nstartxref\n{index_start}\n%%EOF\n")
  file.text
}
