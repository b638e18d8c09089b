// The four figures that sum up the job, under a notice of any ties that they only take to be sound.
import ../desk
import ../edits

pub view Summary() {
  live listed = desk.report.list.size
  live failed = desk.report.list.count(at => desk.survey.ties[at].condition == :failed)
  live pinned = desk.survey.ties.count(tie => tie.is_pinned)
  live notes = [(@pinned, "pinned"), (desk.extra_count, "extra")]
    .filter(it => it.0 > 0)
    .map(((count, kind)) => "{count.with_commas()} {kind}")
  live dropped = desk.report.drops.size * desk.survey.bundle_size
  live unmet = desk.report.unmet.size

  if desk.notice is some(notice) {
    <div class="notice alert warning">
      <p>{notice}</p>
      <button class="small" on.click={edits.change(it => it.ties_to_enter = 0)}>
        "The rest are sound"
      </button>
    </div>
  }
  <dl class="summary">
    <Figure label="Breaches found" value={desk.report.findings.size} class="found">
      "in {desk.survey.ties.size.with_noun("tie", "ties")}"
    </Figure>
    <Figure label="Ties to replace" value={@listed} class="listed">
      "{@failed.with_commas()} failed, {(@listed - @failed).with_commas()} worn"
      if not @notes.is_empty() { ", " <span class="notes">{@notes.join(", ")}</span> }
    </Figure>
    <Figure label="Bundles to drop" value={desk.report.drops.size} class="dropped">
      "{@dropped.with_noun("tie", "ties")}, {(@dropped - @listed).with_commas()} spare"
    </Figure>
    <Figure label="Can't be met" value={@unmet} class="unmet" class.is-bad={@unmet > 0}>
      match desk.verdict_after_work {
        :clear => "the list clears every limit"
        :clear_so_far => "in the ties entered so far"
        :in_breach => "left after the work"
      }
    </Figure>
  </dl>
}

view Figure(label: Str, value: Int, children: view(), ...div) {
  <div ...>
    <dt>{label}</dt>
    <dd class="figure">{value.with_commas()}</dd>
    <dd class="detail">children()</dd>
  </div>
}
