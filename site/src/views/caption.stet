// The words that explain the picture of the track.
import icons { Icon }
import ../cursor
import ../desk
import ../keys
import ../rules/checks { Rule }
import ../rules/lists { breach_name, describe_tie }
import ../screen

pub view Caption() {
  <div class="caption">
    <p role="status">{describe_tie(desk.survey, desk.report, cursor.at)}</p>
    <p class="muted">
      "Click or drag to paint, or type " <kbd>"S"</kbd> " " <kbd>"W"</kbd> " " <kbd>"F"</kbd> ". "
      <button class="link" on.click={keys.run(:help)}>"All keys"</button>
    </p>
  </div>
}

pub view Key() {
  <ul>
    <li><span class="sign for-pick"></span>"Tie to replace"</li>
    <li><span class="sign for-pin"></span>"Pinned tie"</li>
    <li><span class="sign for-extra"></span>"Extra, may be skipped"</li>
    <li><span class="sign for-new"></span>"New tie"</li>
    <li><span class="sign for-pale"></span>"Tie not entered"</li>
    <li><span class="sign for-drop"><Icon name={icons.layers}/></span>"Bundle drop"</li>
    <li><span class="sign for-bend"></span>"Curved track"</li>
    for rule in Rule.all {
      <li><span class="sign for-{rule.name}-breach"></span>{breach_name(rule)}</li>
    }
  </ul>
}
