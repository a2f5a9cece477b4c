// All that the screen shows: the editor, and how it's being looked at.
import ./board { Viewport }
import ./chart { Chart }
import ./editor { Editor }
import ./picker { Picker }
import ./review { Review }
import ./setup_form { Form }
import ./shopping { Item }

pub type Screen =
  | drawing
  | help
  | picking(Picker)
  | setting_up(Form)
  | reviewing(Review)
  | totals(List<Item>)

// What the user has asked for that needs files.
pub type Request = print | quit | quit_with_copy

// The outcome of the last key, and any catch in it, which come and go together. Either may be
// empty.
pub data Message { text: Text = "", caution: Text = "" }

pub data App {
  editor: Editor,
  viewport: Viewport = Viewport {},
  screen: Screen = :drawing,
  message: Message = Message {},
  // Why the chart couldn't be saved, for as long as that's so.
  warning: Text = "",
  request: Request? = none,
}

pub fn App.new(take start: Chart) -> App { App { editor: Editor(start) } }

// Shows the lone stitches, or says that there are none.
pub fn App.show_review(edit self, take found: Review?) {
  if take found is some(some_left) {
    @screen = :reviewing(some_left)
  } else {
    @screen = :drawing
    carry = @editor.setup().carry.with_noun("square", "squares")
    @message = Message { text: "No lone stitches at a carry of {carry}." }
  }
}
