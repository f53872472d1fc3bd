// How a file is cut into pieces.

pub const max_pieces = 10_000
pub const max_piece_size = 1 << 30
const usual_piece_size = 4 << 20

pub type Offset = Int where 0 <= it <= max_pieces * max_piece_size
pub type PieceSize = Int where 1 <= it <= max_piece_size

// Pieces are numbered from 0, and the number after the last stands for the end of the file.
pub type PieceNumber = Int where 0 <= it <= max_pieces

// Every piece but the last has the same size, so each pass cuts the file at the same places.
pub data Layout { size: Offset, piece_size: PieceSize } where size <= piece_size * max_pieces

// Returns none if that would take too many pieces.
pub fn cut(size: Offset, wanted: PieceSize?) -> Layout? {
  claim (result is none) == (wanted is some(asked) and size > asked * max_pieces)

  // A share has to hold `piece_size`, so that's the size of a piece that the file really has.
  claim if result is some(pieces) {
    pieces.size == size and (size == 0 or pieces.size_of(0) == pieces.piece_size)
  }

  claim if result is some(pieces) and wanted is some(asked) {
    pieces.size_of(0) == min(asked, size)
  }

  suitable = max(usual_piece_size, size.ceil_div(max_pieces))
  piece_size = min(wanted else suitable, max(size, 1))
  if size > piece_size * max_pieces { return none }
  Layout { size, piece_size }
}

pub fn Layout.piece_count(self) -> PieceNumber { @size.ceil_div(@piece_size) }

pub fn Layout.start_of(self, piece: PieceNumber) -> Offset { min(piece * @piece_size, @size) }

pub fn Layout.size_of(self, piece: PieceNumber) -> Int {
  min(@piece_size, @size - @start_of(piece))
}

// Returns how many whole pieces come before `offset`.
pub fn Layout.pieces_before(self, offset: Offset) -> PieceNumber {
  claim result <= @piece_count() and @start_of(result) <= offset
  claim if result < @piece_count() { offset < @start_of(result + 1) }

  if offset >= @size { @piece_count() } else { offset / @piece_size }
}

expect cut(10, 4)?.piece_count() == 3
expect cut(0, none)?.piece_count() == 0
expect cut(10, none)?.piece_size == 10
expect cut(1 << 30, none)?.piece_size == 4 << 20
expect cut(1 << 40, none)?.piece_count() == 10_000
expect cut(10_001, 1) is none
expect cut(10, 4)?.size_of(2) == 2
expect cut(10, 4)?.pieces_before(9) == 2
expect cut(10, 4)?.pieces_before(10) == 3
