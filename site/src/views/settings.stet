// The railroad's limits, and how new ties are delivered.
import widgets/toasts
import ../desk
import ../rules/limits { Standard, TieCount }
import ../rules/survey { TrackLength }
import ./caption { Key }

pub view Settings() {
  live limits = desk.counted.limits

  <aside aria-label="Limits and bundles">
    <section>
      <h2>"Your railroad's limits"</h2>
      <div class="standards">
        <div class="names" aria-hidden="true">
          <span></span>
          <span>"Failed in a row" <small>"at most"</small></span>
          <span>
            "Sound in a stretch" <small>"at least, in any {desk.survey.limits.stretch}"</small>
          </span>
          <span>
            "Sound at a joint" <small>"at least, out of {desk.survey.limits.joint_ties()}"</small>
          </span>
        </div>
        <StandardFields
          title="Straight"
          standard={@limits.straight}
          on.change={desk.enter(it => it.limits.straight = value)}
        />
        <StandardFields
          title="Curve"
          standard={@limits.curve}
          on.change={desk.enter(it => it.limits.curve = value)}
        />
      </div>
      for caution in desk.survey.limits.cautions() {
        <p class="caution" role="alert">{caution}</p>
      }
      <label>
        "Ties in a stretch"
        <input
          type="number"
          min="1"
          max="200"
          id="stretch"
          value={@limits.stretch}
          data-counted={@limits.stretch}
          on.change={desk.enter(it => it.limits.stretch = value)}
        />
      </label>
      <label>
        "Ties each side of a joint"
        <input
          type="number"
          min="0"
          max="200"
          id="joint-reach"
          value={@limits.joint_reach}
          data-counted={@limits.joint_reach}
          on.change={desk.enter(it => it.limits.joint_reach = value)}
        />
      </label>
      <p class="note">
        "Anything that touches a curve is held to the curve's values. "
        "The starting numbers are only examples."
      </p>
    </section>
    <Delivery/>
    <Measurements/>
    <section><h2>"Key"</h2><Key/></section>
  </aside>
}

view StandardFields(title: Str, standard: Standard, on.change: Standard) {
  <div class="standard">
    <strong>{title}</strong>
    <CountField
      label="{title}: most failed in a row"
      count={standard.failed_in_row}
      on.change={on.change(Standard { ..standard, failed_in_row: value })}
    />
    <CountField
      label="{title}: least sound in a stretch"
      count={standard.sound_in_stretch}
      on.change={on.change(Standard { ..standard, sound_in_stretch: value })}
    />
    <CountField
      label="{title}: least sound at a joint"
      count={standard.sound_at_joint}
      on.change={on.change(Standard { ..standard, sound_at_joint: value })}
    />
  </div>
}

view CountField(label: Str, count: TieCount, on.change: TieCount) {
  <input
    type="number"
    min="0"
    max="200"
    id="limit-{label.replace(" ", "-")}"
    aria-label={label}
    value={count}
    data-counted={count}
    on.change={on.change(value)}
  />
}

view Delivery() {
  <section>
    <h2>"New ties"</h2>
    <label>
      "Ties in a bundle"
      <input
        type="number"
        min="1"
        max="200"
        id="bundle-size"
        value={desk.counted.bundle_size}
        data-counted={desk.counted.bundle_size}
        on.change={desk.enter(it => it.bundle_size = value)}
      />
    </label>
    <label>
      "Longest carry, feet"
      <input
        type="number"
        min="0"
        max="5280"
        id="longest-carry"
        value={desk.counted.longest_carry}
        data-counted={desk.counted.longest_carry}
        on.change={desk.enter(it => it.longest_carry = value)}
      />
    </label>
    <label class="choice">
      <input
        type="checkbox"
        checked={desk.counted.uses_spares}
        on.change={desk.change(it => it.uses_spares = checked)}
      />
      "Use spares on failed ties"
    </label>
  </section>
}

view Measurements() {
  // The range is checked here, since a number field's arrows would take ties off the track.
  fn resize(entered: Int) {
    length = TrackLength.of(entered)
      else return toasts.show("Number of ties: Enter from 1 to 10,000.", kind: :error)
    lost = desk.counted.ties.size - length
    desk.enter(it => it.resize(length))
    if lost > 0 {
      toasts.show("Took {lost.with_noun("tie", "ties")} off the end. You can undo that.")
    }
  }

  <section>
    <h2>"This track"</h2>
    <label>
      "Number of ties"
      <input
        inputmode="numeric"
        id="track-length"
        value={Int(desk.counted.ties.size)}
        data-counted={desk.counted.ties.size}
        on.change={resize(value)}
      />
    </label>
    <label>
      "Tie spacing, inches"
      <input
        type="number"
        min="10"
        max="60"
        step="0.01"
        id="spacing"
        value={desk.counted.spacing}
        data-counted="{desk.counted.spacing}"
        on.change={desk.enter(it => it.spacing = value)}
      />
    </label>
  </section>
}
