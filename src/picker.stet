// The dialog that chooses a floss, for a new thread or in place of the one in the needle.
import extra/term_ui as ui
import extra/tui { Run, Style }
import ./catalog
import ./editor { Editor }
import ./palette { Floss }
import ./styles

const how_to_describe = "Or describe any floss: Anchor 46, Crimson, #c8102e"

pub type Purpose = add | replace

// What Enter would do.
type Choice = floss(Floss) | unknown_number(Text) | no_match

pub data Picker {
  purpose: Purpose,
  query: Text = "",
  highlighted: Size = 0,
  // Whether she has used the list's keys since the query last changed.
  is_picked: Bool = false,
  problem: Text = "",
}

// Returns true when the dialog should close.
pub fn Picker.show(edit self, edit current: Editor) -> Bool {
  var is_done = false
  title = if @purpose is :add { "Add a thread" } else { "Change this thread's color" }
  ui.dialog("picker", title, width: :fixed(60), height: :percent(80), () => {
    is_entered = ui.text_input("query", edit @query, placeholder: "Type a number or a name")
    if ui.has_changed("query", @query) { (@highlighted, @is_picked, @problem) = (0, false, "") }

    // The list gets these keys too. They pick a floss even if the selection has nowhere to go.
    ui.intercept_keys(event => {
      if event is :key(:up | :down | :page_up | :page_down, :plain) { @is_picked = true }
      false
    })

    found = catalog.search(@query)
    @highlighted = ui.list("found", found.size, @highlighted, takes_focus: false, position => {
      floss_line(found[position])
    })

    ui.text(if @problem.is_empty() { how_to_describe } else { @problem })
    if is_entered { is_done = @enter(found, edit current) }
    if ui.is_pressed(:escape) { is_done = true }
  })

  is_done
}

// Enter takes the highlighted floss of those that were found. But a number alone also finds the
// flosses that have it as part of theirs, so unless she has picked one, it takes only its own.
fn Picker.choice(self, found: [Floss]) -> Choice {
  has_picked = @is_picked and not found.is_empty()
  if not has_picked and number_alone(@query) is some(number) {
    exact = found.first_where(floss => has_number(floss, number))
    return if exact is some(floss) { :floss(floss) } else { :unknown_number(number) }
  }

  if found.get(@highlighted) is some(floss) { :floss(floss) } else { :no_match }
}

// Returns the number, if that's all that the query has besides "DMC".
fn number_alone(query: Str) -> Str? {
  [number] = query.words().filter(word => not word.equals_no_case_ascii("DMC")) else return none
  if number.bytes.all(byte => byte.is_digit()) { number } else { none }
}

// B5200 is often written without its letter.
fn has_number(floss: Floss, number: Str) -> Bool {
  floss.code == "DMC {number}" or floss.code == "DMC B{number}"
}

// Returns false if no floss was taken.
fn Picker.enter(edit self, found: [Floss], edit current: Editor) -> Bool {
  match @choice(found) {
    :floss(floss) => return @apply(floss, edit current)
    :unknown_number(number) => @problem = "The catalog has no {number}.\n{how_to_describe}"
    :no_match => {}
  }

  false
}

// Returns false if the floss was refused.
fn Picker.apply(edit self, floss: Floss, edit current: Editor) -> Bool {
  {
    match @purpose {
      :add => current.add_thread(floss)
      :replace => current.replace_thread(floss)
    }
  } catch refusal {
    @problem = refusal.message
    return false
  }

  true
}

fn floss_line(floss: Floss) {
  // The color is the text's as well as the background's, so that it survives being highlighted.
  color = styles.terminal_color(floss.color)
  ui.styled_text(
    [
      Run { text: "   ", style: Style { color, background: color } },
      Run { text: " {floss.code.pad_end(10)} {floss.name}" },
    ],
    wraps: false,
  )
}
