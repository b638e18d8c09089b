// The keyboard, which lets an inspector type in a notebook's worth of ties without looking up.
import widgets/dialog
import widgets/shortcuts { Command }
import ./cursor
import ./desk
import ./edits
import ./refusals
import ./rules/brushes { Brush }
import ./screen
import ./stroke

pub type Action =
  | paint(Brush)
  | step(ties: Int)
  | change_row(rows: Int)
  | next_breach
  | cancel
  | undo
  | redo
  | help

const page_commands: List<Command<Action>> = [
  Command { id: :undo, label: "Undo", keys: "mod+z" },
  Command { id: :redo, label: "Redo", keys: "mod+shift+z" },
  Command { id: :help, label: "Show these keys", keys: "?" },
]

const track_commands: List<Command<Action>> = [
  Command { id: :paint(:sound), label: "Paint sound, and step on", keys: "s" },
  Command { id: :paint(:worn), label: "Paint worn, and step on", keys: "w" },
  Command { id: :paint(:failed), label: "Paint failed, and step on", keys: "f" },
  Command { id: :paint(:curve), label: "Curve on or off, and step on", keys: "c" },
  Command { id: :paint(:locked), label: "Lock or unlock, and step on", keys: "l" },
  Command { id: :paint(:pin), label: "Pin or unpin, and step on", keys: "p" },
  Command { id: :paint(:joint), label: "Joint on or off", keys: "j" },
  Command { id: :step(1), label: "Next tie", keys: "right" },
  Command { id: :step(-1), label: "Previous tie", keys: "left" },
  Command { id: :change_row(1), label: "Row below", keys: "down" },
  Command { id: :change_row(-1), label: "Row above", keys: "up" },
  Command { id: :next_breach, label: "Next breach", keys: "n" },
]

// A letter paints with Shift held too. The help leaves these out.
const capitals = track_commands
  .filter(it => it.id is :paint(_))
  .map(it => Command<Action> { ..it, keys: "shift+{it.keys}" })

const cancel_command = Command<Action> { id: :cancel, label: "Cancel a drag", keys: "escape" }
const all_commands = track_commands + [cancel_command] + page_commands

var listener = shortcuts.Listener()
var shows_help = false

pub fn press(event: KeyEvent) {
  var commands = copy page_commands
  if stroke.in_progress is not none {
    commands.push(cancel_command)
  } else if screen.tab == :track {
    commands.extend(track_commands + capitals)
  }

  if @listener.press(event, commands) is some(action) { run(action) }
}

// The listener leaves these two keys to a field, so a setting's field asks for them itself.
pub fn undo_or_redo(event: KeyEvent) -> Action? {
  pressed = try shortcuts.keys_of(event)
  page_commands.first_where(it => it.id is :undo | :redo and it.keys == pressed)?.id
}

// For a control that moves by the left and right arrows, so that the cursor doesn't move too.
pub fn keep_arrows(event: KeyEvent) {
  if event.key is "ArrowLeft" | "ArrowRight" { event.stop_propagation() }
}

pub fn run(action: Action) {
  match action {
    :paint(brush) => paint_at_cursor(brush)
    :step(ties) => screen.move_cursor(ties)
    :change_row(rows) => screen.move_cursor(rows * screen.row_length)
    :next_breach => show_next_breach()
    :cancel => stroke.cancel()
    :undo => screen.follow_cursor(() => edits.undo())
    :redo => screen.follow_cursor(() => edits.redo())
    :help => @shows_help = true
  }
}

fn paint_at_cursor(brush: Brush) {
  if cursor.is_past_end {
    text = "The track ends at tie {desk.survey.ties.size}. Raise the number of ties to go on."
    return refusals.explain(:past_end, text)
  }

  screen.show_after(false)
  edits.paint_at_cursor(brush)
  screen.reveal_cursor()
}

// After the last breach comes the first.
fn show_next_breach() {
  first = screen.highlights.first() else return
  next = screen.highlights.first_where(finding => finding.from > cursor.at) else first
  screen.show_tie(next.from)
}

pub view Help() {
  if @shows_help {
    <dialog.Dialog aria-label="Keys" on.close={@shows_help = false}>
      <h2>"Keys"</h2>
      <shortcuts.Sheet commands={all_commands}/>
      <footer><button on.click={@shows_help = false}>"Close"</button></footer>
    </dialog.Dialog>
  }
}
