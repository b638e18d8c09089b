// All that the inspector enters. This is what's saved.
import json { Json }
import ./brushes { Stroke }
import ./bundles { BundleSize }
import ./limits { Limits }
import ./numbers { Between }
import ./track { Tie }

// That's about three miles, which the page can still replan at each stroke.
const most_ties = 10_000

// That's at the usual spacing.
pub const ties_in_mile = 3250

// These are in inches.
pub const least_spacing = 10
pub const most_spacing = 60

// A spacing counts in hundredths of an inch.
const units_per_foot = 1200

pub type TrackLength = Int where 1 <= it <= most_ties, "Enter a whole number from 1 to 10,000."
pub type Track = List<Tie> where 1 <= it.size <= most_ties
pub type Inches = Decimal(2)
pub type Spacing = Inches where least_spacing <= it <= most_spacing
pub type Feet = Between<0, 5280>

pub data Survey {
  name: Text,
  ties: Track,
  limits: Limits = Limits {},
  // This is from the center of one tie to the center of the next.
  spacing: Spacing = 19.5,
  bundle_size: BundleSize = 16,
  // No new tie is to be carried further than this from its bundle.
  longest_carry: Feet = 250,
  // Whether the bundles' spare ties go to failed ones that aren't otherwise listed.
  uses_spares: Bool = false,
  // This many ties at the far end aren't entered yet, and are counted as sound. A survey that was
  // saved without this field has none.
  ties_to_enter: Size = 0,
}
  where ties_to_enter <= ties.size
    and ties[ties.size - ties_to_enter..].all(tie => tie.condition == :sound)

pub Survey is Json

// How many ties are entered, which is also the place of the first one that isn't.
pub fn Survey.entered(self) -> Size { @ties.size - @ties_to_enter }

// A track of sound ties. `first_joint` is a tie's number, and welded rail has no `rail_length`.
pub fn blank_track(
  length: TrackLength,
  first_joint: TrackLength,
  rail_length: TrackLength?,
) -> Track {
  claim result.size == length
  claim every at, tie in result {
    after_first = at + 1 - first_joint
    has_joint = rail_length is some(rail) and after_first >= 0 and after_first % rail == 0
    tie == Tie { has_joint }
  }

  var ties = List.filled(length, Tie {})
  step = rail_length else return ties
  for number in first_joint..=length by step { ties[number - 1].has_joint = true }
  ties
}

// Painting a tie's condition enters it, and every tie before it.
pub fn Survey.painted(self, stroke: Stroke) -> Survey {
  claim result.ties == stroke.applied_to(@ties)
  claim identical(result, Survey { ..self, ties: result.ties, ties_to_enter: result.ties_to_enter })
  claim result.entered() >= @entered()
  claim every at in @entered()..@ties.size {
    (at < result.entered())
      == (stroke.brush is :sound | :worn | :failed
        and stroke.began < @ties.size
        and (at <= stroke.began or at <= stroke.ended))
  }

  claim never panics

  entered = max(@entered(), stroke.ties_entered(@ties.size))

  // allow(slow-guard): The stroke already goes over every tie.
  Survey { ..self, ties: stroke.applied_to(@ties), ties_to_enter: @ties.size - entered }
}

// Ties are added or taken away at the far end.
pub fn Survey.resize(edit self, length: TrackLength) {
  claim @ties.size == length
  claim every at in 0..length {
    @ties[at] == if at < old @ties.size { (old @ties)[at] } else { Tie {} }
  }

  // No tie is entered by being added, and none that's kept has to be entered again.
  claim @entered() == min(old @entered(), length)
  claim identical(self, Survey { ..old self, ties: @ties, ties_to_enter: @ties_to_enter })
  claim never panics

  ties = List.filled_by(length, at => @ties.get(at) else Tie {})
  self = Survey { ..self, ties, ties_to_enter: length - min(@entered(), length) }
}

// A distance in ties, to the nearest foot.
pub fn feet(ties: Int, spacing: Spacing) -> Int {
  // It's never out by more than six inches.
  claim if ties >= 0 { (result * 12 * 100 - ties * spacing.units).abs() <= 6 * 100 }

  (ties * spacing.units + units_per_foot / 2) / units_per_foot
}

// The longest carry in whole ties.
pub fn Survey.carry(self) -> Size {
  claim result * @spacing.units <= @longest_carry * units_per_foot < (result + 1) * @spacing.units

  @longest_carry * units_per_foot / @spacing.units
}

expect feet(3250, 19.5) == 5281 and feet(1, 19.5) == 2
expect Survey { name: "", ties: [Tie {}] }.carry() == 153
