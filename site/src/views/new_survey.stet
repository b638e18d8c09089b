import widgets/dialog
import ../desk
import ../rules/sample { sample_survey }
import ../rules/survey { Survey, TrackLength, blank_track, ties_in_mile }
import ../screen

pub view NewSurvey(on.close) {
  var name = ""
  var length: TrackLength? = ties_in_mile
  var rail_length: TrackLength? = none
  var first_joint: TrackLength? = 1

  fn start() {
    ties = blank_track(@length else return, @first_joint else 1, @rail_length)
    start_on(Survey { name: @name.trim(), ties, ties_to_enter: ties.size })
  }

  fn start_on(next: Survey) {
    screen.start_on(Survey {
      ..desk.survey,
      name: next.name,
      ties: next.ties,
      ties_to_enter: next.ties_to_enter,
    })

    on.close()
  }

  <dialog.Dialog aria-label="Start a survey" on.close={on.close()}>
    <h2>"Start a survey"</h2>
    <p>
      "Every tie is counted as sound until you enter it, and your limits are kept. This replaces the survey that's open, so save that to a file first if you'll need it again."
    </p>
    <form on.submit={start()}>
      <label>"Line and mileposts" <input autofocus value={edit @name}/></label>
      <label>"Ties walked" <input required inputmode="numeric" value={edit @length}/></label>
      <div class="columns" style.--column-width="9rem">
        <label>
          "Ties from joint to joint"
          <input inputmode="numeric" placeholder="None, if welded" value={edit @rail_length}/>
        </label>
        <label>
          "First joint at tie"
          <input inputmode="numeric" disabled={@rail_length is none} value={edit @first_joint}/>
        </label>
      </div>
      <footer>
        <button type="button" class="ghost" on.click={start_on(sample_survey())}>
          "Load the sample"
        </button>
        <button type="button" on.click={on.close()}>"Cancel"</button>
        <button class="primary">"Start"</button>
      </footer>
    </form>
  </dialog.Dialog>
}
