// The dialog that edits a chart's setup.
import extra/term_ui as ui
import extra/tui { Style }
import ./editor { Editor }
import ./setup { Carry, Count, Over, Overlap, Paper, Scale, Setup, Side, Strands }
import ./shades

table Field | label: Str      | hint: Str {
  title     | "Title"         | "any text"
  width     | "Width"         | "1 to 999 squares"
  height    | "Height"        | "1 to 999 squares"
  count     | "Fabric count"  | "1 to 99 threads to the inch"
  over      | "Stitched over" | "1 to 4 threads: 1 on Aida"
  cloth     | "Fabric color"  | "a name or #rrggbb"
  strands   | "Strands"       | "1 to 6, for full and half"
  outline   | "Back strands"  | "1 to 6, for backstitch"
  carry     | "Carry"         | "0 to 20 squares"
  paper     | "Paper"         | "a4 or letter"
  scale     | "Print size"    | "normal or large"
  overlap   | "Page overlap"  | "0 to 5 squares"
}

fn Field.text(self, of: Setup) -> Text {
  match self {
    :title => of.title
    :width => "{of.width}"
    :height => "{of.height}"
    :count => "{of.fabric.count}"
    :over => "{of.fabric.over}"
    :cloth => of.fabric.color.hex_text()
    :strands => "{of.fabric.strands}"
    :outline => "{of.fabric.back_strands}"
    :carry => "{of.carry}"
    :paper => of.printing.paper.name
    :scale => of.printing.scale.name
    :overlap => "{of.printing.overlap}"
  }
}

// Returns the setup with this field set, or none if the text isn't valid for it.
fn Field.set(self, take changed: Setup, text: Str) -> Setup? {
  match self {
    :title => changed.title = text
    :width => changed.width = try Side.of(try text.to_int())
    :height => changed.height = try Side.of(try text.to_int())
    :count => changed.fabric.count = try Count.of(try text.to_int())
    :over => changed.fabric.over = try Over.of(try text.to_int())
    :cloth => changed.fabric.color = try shades.parse(text)
    :strands => changed.fabric.strands = try Strands.of(try text.to_int())
    :outline => changed.fabric.back_strands = try Strands.of(try text.to_int())
    :carry => changed.carry = try Carry.of(try text.to_int())
    :paper => changed.printing.paper = try Paper.from_name(text.lower_ascii())
    :scale => changed.printing.scale = try Scale.from_name(text.lower_ascii())
    :overlap => changed.printing.overlap = try Overlap.of(try text.to_int())
  }

  changed
}

// `typed` has the text of each Field.
pub type Form { typed: List<Text>, problem: Text = "" }

pub fn Form.new(of: Setup) -> Form { Form { typed: Field.all.map(field => field.text(of)) } }

// Returns true when the dialog should close.
pub fn Form.show(edit self, edit current: Editor) -> Bool {
  var is_done = false
  ui.dialog("setup", "Chart and fabric", width: :fixed(70), () => {
    for at, field in Field.all {
      ui.row(gap: 1, () => {
        ui.label(field.label, width: :fixed(14))
        if ui.text_input(field.name, edit @typed[at]) { is_done = @apply(edit current) }
        ui.label(field.hint, style: Style { dim: true }, width: :fixed(28))
      })
    }

    ui.separator()
    ui.label(
      if @problem.is_empty() { "Up, Down move   Enter applies   Esc cancels" } else { @problem }
    )
    if ui.is_pressed(:escape) { is_done = true }
  })

  is_done
}

// Applies every field, or returns false and applies none.
fn Form.apply(edit self, edit current: Editor) -> Bool {
  var changed = copy current.setup()
  for at, field in Field.all {
    changed = field.set(changed, @typed[at].trim()) else {
      @problem = "{field.label} has to be {field.hint}."
      ui.focus(field.name)
      return false
    }
  }

  current.set_up(changed) catch refusal {
    @problem = refusal.message
    return false
  }

  true
}
