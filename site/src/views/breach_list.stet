// Every breach in words, beginning with those that the work won't clear.
import ../desk
import ../rules/findings { Finding }
import ../screen

pub view UnmetList() {
  if not desk.report.unmet.is_empty() {
    <section class="unmet-list">
      <h2>"Can't be met"</h2>
      <ul>
        for index, finding in desk.report.unmet key index {
          <Line finding={finding}>{finding.why_unmet()}</Line>
        }
      </ul>
    </section>
  }
}

pub view BreachList() {
  <UnmetList/>
  <section class="found-list">
    <h2>"As found"</h2>
    match desk.verdict_as_found {
      :clear => <p>"The whole track is within your limits."</p>
      :clear_so_far => <p>"No breach has been found so far, but there are ties still to enter."</p>
      :in_breach => {}
    }
    <ul>
      for index, finding in desk.report.findings key index {
        <Line finding={finding}>{finding.problem()}</Line>
      }
    </ul>
  </section>
}

view Line(finding: Finding, children: view()) {
  <li>
    <span class="sign for-{finding.rule.name}-breach"></span>
    <button class="link" on.click={screen.show_tie(finding.from)}>{finding.place()}</button>
    <p>children()</p>
  </li>
}
