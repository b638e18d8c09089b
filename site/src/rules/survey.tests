import ./brushes { Brush }
import ./sketch { sketch }

type Place = Int where 0 <= it <= 12
type Edit = paint(Brush, Place, Place) | resize(Place)

test "a survey is entered as far as a tick beside each tie says, and is saved that way" (
  edits: List<Edit>,
) {
  var survey = Survey { name: "", ties: sketch("........"), ties_to_enter: 8 }
  var ticks = List.filled(8, false)
  for made in edits {
    match made {
      :paint(brush, began, ended) => {
        survey = survey.painted(Stroke { brush, began, ended })
        if brush is :curve | :joint | :locked | :pin or began >= ticks.size { continue }
        for at in 0..ticks.size {
          if at <= began or at <= ended { ticks[at] = true }
        }
      }
      :resize(last) => {
        survey.resize(last + 1)
        ticks = List.filled_by(last + 1, at => ticks.get(at) == true)
      }
    }
  }

  expect List.filled_by(survey.ties.size, at => at < survey.entered()) == ticks
  expect json.decode_strict<Survey>(json.encode(survey)) == survey
}

test "a survey from before the page kept track is fully entered" {
  expect json.decode_strict<Survey>(`{"name":"","ties":[{},{"condition":"worn"},{}]}`).entered()
    == 3
}

test "a survey from before there were pins has none" {
  older = `{"name":"","ties":[{"condition":"failed","is_curve":false,"has_joint":true,"is_locked":false}]}`
  expect json.decode_strict<Survey>(older).ties == sketch("F", joints: "j")
}

test "a pin is read only on a worn or failed tie that isn't locked" {
  (condition, is_locked) = (each("sound", "worn", "failed"), each(false, true))
  text = `{"condition":"` + "{condition}\",\"is_locked\":{is_locked}," + `"is_pinned":true}`
  expect (json.try_decode<Tie>(text) is none) == (condition == "sound" or is_locked)
}

test "a saved number is read at both ends of its range, and refused beyond them" {
  (part, low, high) = each(
    (`"limits":{"curve":{"failed_in_row":N,"sound_in_stretch":1,"sound_at_joint":1}}`, 0, 200),
    (`"limits":{"stretch":N}`, 1, 200),
    (`"limits":{"joint_reach":N}`, 0, 200),
    (`"bundle_size":N`, 1, 200),
    (`"longest_carry":N`, 0, 5280),
    (`"spacing":N`, 10, 60),
  )

  for number in [low - 1, low, high, high + 1] {
    text = `{"name":"","ties":[{}],` + part.replace("N", "{number}") + "}"
    expect (json.try_decode<Survey>(text) is not none) == (low <= number <= high)
  }
}
