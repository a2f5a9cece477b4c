// The dialog that chooses a floss, for a new thread or in place of the selected one.
import extra/term_ui as ui
import extra/tui { Run, Style }
import ./board
import ./catalog
import ./editor { Editor }
import ./palette { Floss }

pub type Purpose = add | replace

pub data Picker { purpose: Purpose, query: Text = "", selected: Size = 0, problem: Text = "" }

// Returns true when the dialog should close.
pub fn Picker.show(edit self, edit current: Editor) -> Bool {
  var is_done = false
  title = if @purpose is :add { "Add a thread" } else { "Change this thread's color" }
  ui.dialog("picker", title, width: :fixed(60), height: :percent(80), () => {
    is_entered = ui.text_input("query", edit @query, placeholder: "Type a number or a name")
    if ui.has_changed("query", @query) { (@selected, @problem) = (0, "") }
    found = catalog.search(@query)
    @selected = ui.list("found", found.size, @selected, takes_focus: false, position => {
      floss_line(found[position])
    })

    ui.label(
      if @problem.is_empty() {
        "Or describe any floss: Anchor 46, Crimson, #c8102e"
      } else {
        @problem
      }
    )
    if is_entered and found.get(@selected) is some(floss) { is_done = @choose(floss, edit current) }
    if ui.is_pressed(:escape) { is_done = true }
  })

  is_done
}

// Returns false if the floss was refused.
fn Picker.choose(edit self, floss: Floss, edit current: Editor) -> Bool {
  {
    match @purpose {
      :add => current.add_thread(floss)
      :replace => current.replace_thread(floss)
    }
  } catch refusal {
    @problem = refusal.message
    return false
  }

  true
}

fn floss_line(floss: Floss) {
  // The color is the text's as well as the background's, so that it survives being highlighted.
  color = board.terminal_color(floss.color)
  ui.styled_text(
    [
      Run { text: "   ", style: Style { color, background: color } },
      Run { text: " {floss.code.pad_end(10)} {floss.name}" },
    ],
    wraps: false,
  )
}
