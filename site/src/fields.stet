// Undo and Redo in the fields of the survey's settings. What's typed in one counts at Enter, or
// when it's left. Each has an id, and the survey's value in `data-counted`.
import browser
import ./keys

// Whether the field that has the focus holds typing that hasn't been handed in.
var is_typing = false

task watch_typing {
  document.on_input(_ => @is_typing = true)
  document.on_change(_ => @is_typing = false)
  document.on_focusout(_ => @is_typing = false)

  // The browser keeps one history for all of a page's fields, and it only brings back their text.
  document.on_beforeinput(event => {
    if event.input_type is "historyUndo" | "historyRedo" and setting_of(event) is not none {
      event.prevent_default()
    }
  })

  await until false
}

pub fn press(event: KeyEvent) {
  (field, counted) = setting_of(browser.event_of(event.handle) else return) else return

  // There's no change to hear of if the same value was typed again.
  if event.key == "Enter" { @is_typing = false }
  action = keys.undo_or_redo(event) else return
  event.prevent_default()

  // An entry that was refused stays in its field, and hasn't counted.
  if not @is_typing and field.validity.valid { return keys.run(action) }
  if action == :undo { take_back(field, counted) }
}

fn setting_of(event: Event) -> (HTMLInputElement, Text)? {
  field = try event.target?.as<HTMLInputElement>()
  (field, try field.get_attribute("data-counted"))
}

// The old text is handed in as an entry, or a field that had refused one would stay invalid.
fn take_back(field: HTMLInputElement, counted: Str) {
  field.value = counted
  Window.report_change(field.id)
}
