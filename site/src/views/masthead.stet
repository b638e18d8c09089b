import icons { Icon }
import ../edits
import ../fields { TextField }
import ../hold
import ../saved
import ./file_buttons { ConfirmOpen, FileButtons }
import ./new_survey { NewSurvey }

// The page may be held as it was before some typing, which the printout has to have.
fn print() {
  hold.release()
  Window.print()
}

pub view Masthead() {
  var is_starting = false

  <header class="dark">
    <h1><Icon name={icons.train_track}/>"Tie Renewal"</h1>
    <TextField
      class="name"
      aria-label="Survey name"
      placeholder="Name this track"
      counted={saved.survey.name}
      on.change={edits.change(it => it.name = value)}
    />
    <button class="ghost" aria-label="New survey" on.click={@is_starting = true}>
      <Icon name={icons.plus}/><span class="wide-only">"New survey"</span>
    </button>
    <FileButtons/>
    <button class="print" aria-label="Print list" on.click={print()}>
      <Icon name={icons.printer}/><span class="wide-only">"Print list"</span>
    </button>
  </header>
  <ConfirmOpen/>
  if @is_starting { <NewSurvey on.close={@is_starting = false}/> }
}
