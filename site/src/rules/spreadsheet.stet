// The whole job as one table, for someone who's sent nothing else.
import csv
import ./findings { Finding }
import ./lists { Delivery, Mark }
import ./report { Report }
import ./survey { Survey, feet }

type Row = not_entered(from: Size, to: Size) | unmet(Finding) | drop(Delivery) | replace(Mark)

const header: List<Text> = [
  "Item", "Tie", "To tie", "Feet", "Condition", "Track", "Part of", "Bundle", "Note",
]

pub fn as_csv(survey: Survey, report: Report) -> Text {
  var writer = csv.Writer.for_people(',')
  writer.write_row(header)
  for row in rows(survey, report) { writer.write_row(row.cells(survey)) }
  writer.take_text()
}

fn rows(survey: Survey, report: Report) -> List<Row> {
  // Nothing that the crew or the railroad needs is left out.
  claim survey.ties_to_enter == 0 or result.has(:not_entered(survey.entered(), survey.ties.size))
  claim every finding in report.unmet { result.has(:unmet(finding)) }
  claim every line in lists.deliveries(survey, report) {
    result.has(:drop(line))
      and every mark in lists.marks_for(line.bundle, survey, report) { result.has(:replace(mark)) }
  }

  var all = List<Row>()
  if survey.ties_to_enter > 0 { all.push(:not_entered(survey.entered(), survey.ties.size)) }
  all.append(report.unmet.map(finding => Row.unmet(finding)))
  for line in lists.deliveries(survey, report) {
    all.push(:drop(line))
    all.append(lists.marks_for(line.bundle, survey, report).map(mark => Row.replace(mark)))
  }

  all
}

fn Row.cells(self, survey: Survey) -> List<Text> {
  match self {
    :not_entered(from, to) => range_cells("Not entered", from, to, survey, "Counted as sound")
    :unmet(it) => range_cells("Can't be met", it.from, it.to, survey, it.why_unmet())
    :drop(it) => ["Drop", "{it.tie}", "", "{it.feet}", "", "", "", "{it.bundle}", it.usage()]
    :replace(it) => [
      "Replace",
      "{it.tie}",
      "",
      "{it.feet}",
      it.condition,
      it.track,
      it.reasons,
      "{it.bundle}",
      it.note,
    ]
  }
}

fn range_cells(item: Str, from: Size, to: Size, survey: Survey, note: Str) -> List<Text> {
  [item, "{from + 1}", "{to}", "{feet(from, survey.spacing)}", "", "", "", "", note]
}
