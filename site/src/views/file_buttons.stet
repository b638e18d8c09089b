// Surveys as files, and the job as a spreadsheet.
import browser
import icons { Icon }
import json
import uploads
import widgets/dialog
import widgets/menus
import widgets/toasts
import ../desk
import ../rules/spreadsheet
import ../rules/survey { Survey }
import ../screen

// The longest survey takes under a tenth of this.
const most_bytes = 10_000_000

// This is a file's name and its survey, until the inspector says whether to open it.
var offered: (Text, Survey)? = none

action open_file(file: File) {
  restart if running

  text = if Files.size(file) <= most_bytes { await Files.read_text(file) } else { none }
  if text is some(contents) and survey_in(contents) is some(opened) {
    @offered = (Files.name(file), opened)
  } else {
    toasts.show("That file isn't a survey from this page. Nothing was changed.", kind: :error)
  }
}

// A misspelled field would otherwise be skipped, and leave a failed tie as sound.
fn survey_in(text: Str) -> Survey? {
  json.decode_strict<Survey>(text) catch _ { none }
}

fn download(text: Str, extension: Str) {
  name = if desk.survey.name.is_blank() { "Survey" } else { desk.survey.name.trim() }
  Files.download(File([text], "{name}.{extension}"))
}

pub view FileButtons() {
  <uploads.FileButton
    class="ghost"
    aria-label="Open"
    accept=".json"
    multiple={false}
    on.files={for file in value { open_file(file) }}
  >
    <Icon name={icons.folder_open}/><span class="wide-only">"Open"</span>
  </uploads.FileButton>
  <menus.Menu class="ghost" aria-label="Save">
    view label() {
      <Icon name={icons.download}/><span class="wide-only">"Save"</span>
    }
    <menus.MenuItem on.click={download(json.encode(desk.survey), "json")}>
      "Survey, to open later"
    </menus.MenuItem>
    <menus.MenuItem on.click={download(spreadsheet.as_csv(desk.survey, desk.report), "csv")}>
      "Marking list, for a spreadsheet"
    </menus.MenuItem>
  </menus.Menu>
}

pub view ConfirmOpen() {
  fn accept(opened: Survey) {
    screen.start_on(opened)
    @offered = none
  }

  if @offered is some((name, opened)) {
    <dialog.AlertDialog aria-label="Open a survey" on.close={@offered = none}>
      <h2>"Open {name}?"</h2>
      <p>
        "This replaces the survey that's open, with its limits, so save that to a file first if you'll need it again."
      </p>
      <footer>
        <button on.click={@offered = none}>"Cancel"</button>
        <button class="primary" on.click={accept(opened)}>"Replace it"</button>
      </footer>
    </dialog.AlertDialog>
  }
}
