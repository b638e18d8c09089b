// The screen wraps the track into rows, as a page wraps a line of text.

pub type RowLength = Int where 1 <= it <= 200

// The columns that a range of ties covers in one row, and whether it goes on in the rows beside it.
pub data Piece { from: Int, to: Int, began_earlier: Bool, goes_on: Bool }

pub fn piece_of(from: Size, to: Size, row_start: Size, length: RowLength) -> Piece? {
  // A column is covered just when its tie is in the range, so nothing is lost where a row ends.
  claim every column in 0..length {
    (from <= row_start + column < to) == (result is some(piece) and piece.from <= column < piece.to)
  }

  // A piece stays within its row, and is only left open at a side where the range goes on.
  claim if result is some(piece) {
    0 <= piece.from
      and piece.to <= length
      and piece.began_earlier == (from < row_start)
      and piece.goes_on == (to > row_start + length)
  }

  (first, end) = (Int(from) - row_start, Int(to) - row_start)
  if end <= 0 or first >= length { return none }
  Piece {
    from: max(first, 0),
    to: min(end, length),
    began_earlier: first < 0,
    goes_on: end > length,
  }
}

expect piece_of(18, 23, 0, 20) == Piece { from: 18, to: 20, began_earlier: false, goes_on: true }
expect piece_of(18, 23, 20, 20) == Piece { from: 0, to: 3, began_earlier: true, goes_on: false }
expect piece_of(18, 20, 20, 20) is none and piece_of(20, 22, 0, 20) is none

// Finds a place in a piece for a word that's so many columns wide, clear of the ranges that are
// taken. It's the first with room for the word, or else the widest, which may be empty.
pub fn room_for(width: Int, piece: Piece, taken: [(Int, Int)]) -> (Int, Int) {
  claim every column in result.0..result.1 {
    piece.from <= column < piece.to and every range in taken { not (range.0 <= column < range.1) }
  }

  var best = (piece.from, piece.from), from = piece.from
  for column in piece.from..piece.to {
    if taken.any(range => range.0 <= column < range.1) {
      from = column + 1
    } else if best.1 - best.0 < column + 1 - from <= width {
      best = (from, column + 1)
    }
  }

  best
}

const whole_row = Piece { from: 0, to: 20, began_earlier: false, goes_on: false }

expect room_for(4, whole_row, []) == (0, 4)
expect room_for(4, whole_row, [(0, 2), (5, 10)]) == (10, 14)
expect room_for(4, whole_row, [(1, 9), (12, 18)]) == (9, 12)
expect room_for(4, whole_row, [(-2, 22)]) == (0, 0)
