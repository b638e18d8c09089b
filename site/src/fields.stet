// The fields of the survey's settings, and Undo and Redo in them. What's typed in one counts at
// Enter, or when it's left.
//
// To add a setting, draw the field for its type, which is what entries are refused by. Give it the
// value in `saved.survey` as `counted`, and call `edits.change` in its `on.change`.
import browser
import page
import ./hold
import ./keys
import ./rules/numbers { Between }
import ./rules/survey { Spacing, least_spacing, most_spacing }

pub view CountField<low, high>(
  counted: Between<low, high>,
  on.change: Between<low, high>,
  ...Field,
) {
  <Field
    type="number"
    min={low}
    max={high}
    counted={counted}
    value={counted}
    on.change={hold.conceal(() => on.change(value))}
    ...
  />
}

pub view SpacingField(counted: Spacing, on.change: Spacing, ...Field) {
  <Field
    type="number"
    min={least_spacing}
    max={most_spacing}
    step="0.01"
    counted={counted}
    value={counted}
    on.change={hold.conceal(() => on.change(value))}
    ...
  />
}

// This has no arrows to step by, and leaves the range to its caller.
pub view PlainNumberField(counted: Int, on.change: Int, ...Field) {
  <Field
    inputmode="numeric"
    counted={counted}
    value={counted}
    on.change={hold.conceal(() => on.change(value))}
    ...
  />
}

pub view TextField(counted: Text, on.change: Text, ...Field) {
  <Field counted={counted} value={counted} on.change={hold.conceal(() => on.change(value))} .../>
}

// Ctrl+Z knows a setting's field by its `data-counted`, and puts that text back by way of its id.
view Field<T: Shown>(counted: T, ...input) {
  var id = page.uuid()

  <input id="setting-{@id}" data-counted="{counted}" .../>
}

// Whether the field that has the focus holds typing that hasn't been handed in.
var is_typing = false

task watch_typing {
  document.on_input(_ => @is_typing = true)
  document.on_change(_ => @is_typing = false)
  document.on_focusout(_ => @is_typing = false)

  // The browser keeps one history for all of a page's fields, and it only brings back their text.
  document.on_beforeinput(event => {
    if event.input_type is "historyUndo" | "historyRedo" and setting_of(event) is not none {
      event.prevent_default()
    }
  })

  await until false
}

pub fn press(event: KeyEvent) {
  (field, counted) = setting_of(browser.event_of(event.handle) else return) else return

  // There's no change to hear of if the same value was typed again.
  if event.key == "Enter" { @is_typing = false }
  action = keys.undo_or_redo(event) else return
  event.prevent_default()

  // An entry that was refused stays in its field, and hasn't counted.
  if not @is_typing and field.validity.valid { return keys.run(action) }
  if action == :undo { take_back(field, counted) }
}

fn setting_of(event: Event) -> (HTMLInputElement, Text)? {
  field = try event.target?.as<HTMLInputElement>()
  (field, try field.get_attribute("data-counted"))
}

// The old text is handed in as an entry, or a field that had refused one would stay invalid.
fn take_back(field: HTMLInputElement, counted: Str) {
  field.value = counted
  Window.report_change(field.id)
}
