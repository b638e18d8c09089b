// What's printed, in place of the page: the whole job, laid out for someone who's walking it.
import ../desk
import ../rules/limits { Limits }
import ../rules/lists { Delivery, Mark }
import ./breach_list { UnmetList }
import ./overview { Overview }
import ./summary { Summary }

pub view Sheet() {
  <article class="printout">
    <header>
      <h1>"Tie marking list"</h1>
      <h2>{desk.survey.name}</h2>
    </header>
    <Summary/>
    <Overview ties={desk.survey.ties} findings={desk.report.findings}/>
    <div class="terms">
      <p><b>"Straight: "</b>{in_words(desk.survey.limits, false)}</p>
      <p><b>"Curves: "</b>{in_words(desk.survey.limits, true)}</p>
      <p>"Feet are from tie 1, at {desk.survey.spacing} inches a tie."</p>
      if desk.extra_count > 0 { <p>"Extras use up spare ties. No limit depends on them."</p> }
    </div>
    <UnmetList/>
    if desk.report.list.is_empty() { <p>"Nothing is to be marked."</p> }
    for line in lists.deliveries(desk.survey, desk.report) key line.bundle {
      <Bundle delivery={line} marks={lists.marks_for(line.bundle, desk.survey, desk.report)}/>
    }
  </article>
}

view Bundle(delivery: Delivery, marks: [Mark]) {
  <section class="bundle">
    <h3>
      <span>
        "Bundle {delivery.bundle}: drop at tie {delivery.tie}, {delivery.feet.with_commas()} ft"
      </span>
      <span>{delivery.usage()}</span>
    </h3>
    <ul class.has-notes={marks.any(mark => not mark.note.is_empty())}>
      for mark in marks key mark.tie {
        <li><b>"{mark.tie}"</b>" {mark.details()}"</li>
      }
    </ul>
  </section>
}

fn in_words(given: Limits, is_curve: Bool) -> Text {
  standard = given.standard(is_curve)
  "at most {standard.failed_in_row} failed in a row, "
    + "at least {standard.sound_in_stretch} sound in any {given.stretch}, "
    + "and at least {standard.sound_at_joint} sound of the {given.joint_ties()} at a joint."
}
