// The dialog that chooses a floss, for a new thread or in place of the one in the needle.
import extra/term_ui as ui
import extra/tui { Run, Style }
import ./board
import ./catalog
import ./editor { Editor }
import ./palette { Floss }

const how_to_describe = "Or describe any floss: Anchor 46, Crimson, #c8102e"

pub type Purpose = add | replace

pub data Picker {
  purpose: Purpose,
  query: Text = "",
  selected: Size = 0,
  // Whether she has used the list's keys since the query last changed.
  is_picked: Bool = false,
  problem: Text = "",
}

// Returns true when the dialog should close.
pub fn Picker.show(edit self, edit current: Editor) -> Bool {
  var is_done = false
  title = if @purpose is :add { "Add a thread" } else { "Change this thread's color" }
  ui.dialog("picker", title, width: :fixed(60), height: :percent(80), () => {
    is_entered = ui.text_input("query", edit @query, placeholder: "Type a number or a name")
    if ui.has_changed("query", @query) { (@selected, @is_picked, @problem) = (0, false, "") }

    // The list gets these keys too. They pick a floss even if the selection has nowhere to go.
    ui.intercept_keys(event => {
      if event is :key(:up | :down | :page_up | :page_down, :plain) { @is_picked = true }
      false
    })

    found = catalog.search(@query)
    @selected = ui.list("found", found.size, @selected, takes_focus: false, position => {
      floss_line(found[position])
    })

    ui.text(if @problem.is_empty() { how_to_describe } else { @problem })
    if is_entered { is_done = @enter(found.get(@selected), edit current) }
    if ui.is_pressed(:escape) { is_done = true }
  })

  is_done
}

// Returns false if no floss was taken.
fn Picker.enter(edit self, highlighted: Floss?, edit current: Editor) -> Bool {
  if @is_picked and highlighted is some(floss) { return @choose(floss, edit current) }
  number = catalog.only_number(@query)
    else return highlighted is some(floss) and @choose(floss, edit current)

  if catalog.with_number(number) is some(floss) { return @choose(floss, edit current) }
  @problem = "The catalog has no {number}.\n{how_to_describe}"
  false
}

// Returns false if the floss was refused.
fn Picker.choose(edit self, floss: Floss, edit current: Editor) -> Bool {
  {
    match @purpose {
      :add => current.add_thread(floss)
      :replace => current.replace_thread(floss)
    }
  } catch refusal {
    @problem = refusal.message
    return false
  }

  true
}

fn floss_line(floss: Floss) {
  // The color is the text's as well as the background's, so that it survives being highlighted.
  color = board.terminal_color(floss.color)
  ui.styled_text(
    [
      Run { text: "   ", style: Style { color, background: color } },
      Run { text: " {floss.code.pad_end(10)} {floss.name}" },
    ],
    wraps: false,
  )
}
