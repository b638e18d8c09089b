// A whole number with a range. A setting's field takes its lowest and highest values from this.
pub type Between<low, high> = Int where low <= it <= high
