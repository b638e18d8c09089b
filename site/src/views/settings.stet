// The railroad's limits, and how new ties are delivered.
import widgets/toasts
import ../desk
import ../edits
import ../fields { CountField, PlainNumberField, SpacingField }
import ../rules/limits { Standard }
import ../rules/survey { TrackLength }
import ../saved
import ./caption { Key }

pub view Settings() {
  // The fields show what's saved, or a number would jump back while the page is held for a press.
  // The words round them are held like the rest of the page, since they can move what's pressed.
  live limits = saved.survey.limits

  <aside aria-label="Limits and bundles">
    <section>
      <h2>"Your railroad's limits"</h2>
      <div class="standards">
        <div class="names" aria-hidden="true">
          <span></span>
          <span>"Failed in a row" <small>"at most"</small></span>
          <span>
            "Sound in a stretch" <small>"at least, in any {desk.survey.limits.stretch}"</small>
          </span>
          <span>
            "Sound at a joint" <small>"at least, out of {desk.survey.limits.joint_ties()}"</small>
          </span>
        </div>
        <StandardFields
          title="Straight"
          standard={@limits.straight}
          on.change={edits.change(it => it.limits.straight = value)}
        />
        <StandardFields
          title="Curve"
          standard={@limits.curve}
          on.change={edits.change(it => it.limits.curve = value)}
        />
      </div>
      for caution in desk.survey.limits.cautions() {
        <p class="caution" role="alert">{caution}</p>
      }
      <label>
        "Ties in a stretch"
        <CountField
          counted={@limits.stretch}
          on.change={edits.change(it => it.limits.stretch = value)}
        />
      </label>
      <label>
        "Ties each side of a joint"
        <CountField
          counted={@limits.joint_reach}
          on.change={edits.change(it => it.limits.joint_reach = value)}
        />
      </label>
      <p class="note">
        "Anything that touches a curve is held to the curve's values. "
        "The starting numbers are only examples."
      </p>
    </section>
    <NewTies/>
    <Measurements/>
    <section><h2>"Key"</h2><Key/></section>
  </aside>
}

view StandardFields(title: Str, standard: Standard, on.change: Standard) {
  <div class="standard">
    <strong>{title}</strong>
    <CountField
      aria-label="{title}: most failed in a row"
      counted={standard.failed_in_row}
      on.change={on.change(Standard { ..standard, failed_in_row: value })}
    />
    <CountField
      aria-label="{title}: least sound in a stretch"
      counted={standard.sound_in_stretch}
      on.change={on.change(Standard { ..standard, sound_in_stretch: value })}
    />
    <CountField
      aria-label="{title}: least sound at a joint"
      counted={standard.sound_at_joint}
      on.change={on.change(Standard { ..standard, sound_at_joint: value })}
    />
  </div>
}

view NewTies() {
  <section>
    <h2>"New ties"</h2>
    <label>
      "Ties in a bundle"
      <CountField
        counted={saved.survey.bundle_size}
        on.change={edits.change(it => it.bundle_size = value)}
      />
    </label>
    <label>
      "Longest carry, feet"
      <CountField
        counted={saved.survey.longest_carry}
        on.change={edits.change(it => it.longest_carry = value)}
      />
    </label>
    <label class="choice">
      <input
        type="checkbox"
        checked={saved.survey.uses_spares}
        on.change={edits.change(it => it.uses_spares = checked)}
      />
      "Use spares on failed ties"
    </label>
  </section>
}

view Measurements() {
  // The range is checked here, since a number field's arrows would take ties off the track.
  fn resize(typed: Int) {
    length = TrackLength.of(typed)
      else return toasts.show("Number of ties: Enter from 1 to 10,000.", kind: :error)
    lost = saved.survey.ties.size - length
    edits.change(it => it.resize(length))
    if lost > 0 {
      toasts.show("Took {lost.with_noun("tie", "ties")} off the end. You can undo that.")
    }
  }

  <section>
    <h2>"This track"</h2>
    <label>
      "Number of ties"
      <PlainNumberField counted={saved.survey.ties.size} on.change={resize(value)}/>
    </label>
    <label>
      "Tie spacing, inches"
      <SpacingField
        counted={saved.survey.spacing}
        on.change={edits.change(it => it.spacing = value)}
      />
    </label>
  </section>
}
