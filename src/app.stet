// All that the screen shows: the editor, and how it's being looked at.
import ./board { Viewport }
import ./chart { Chart }
import ./editor { Editor }
import ./picker { Picker }
import ./setup_form { Form }

pub type Screen = drawing | help | picking(Picker) | setting_up(Form)

pub data App {
  editor: Editor,
  viewport: Viewport = Viewport {},
  screen: Screen = :drawing,
  // The outcome of the last key, if there's anything to say.
  message: Text = "",
}

pub fn App.new(take start: Chart) -> App { App { editor: Editor(start) } }
