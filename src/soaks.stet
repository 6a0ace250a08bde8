// How long each square of the roof has had water on it without a break, in ticks.
import ./grid { Square }

pub type Soaks { so_far: Map<Square, Size> = Map(), records: Map<Square, Size> = Map() }

pub fn Soaks.new() -> Soaks {
  claim every square: Square { result.ticks(square) == 0 and result.longest(square) == 0 }

  Soaks {}
}

pub fn Soaks.ticks(self, square: Square) -> Size { @so_far.get(square) else 0 }

pub fn Soaks.longest(self, square: Square) -> Size { @records.get(square) else 0 }

// Counts a tick in which just these squares have water on them.
pub fn Soaks.count(edit self, wet: [Square]) {
  claim every square: Square {
    @ticks(square) == if wet.has(square) { (old self).ticks(square) + 1 } else { 0 }
  }

  claim every square: Square {
    @longest(square) == max((old self).longest(square), @ticks(square))
  }

  @so_far = Map.of(wet, square => (square, @ticks(square) + 1))
  for square, ticks in @so_far { @records[square] = max(@longest(square), ticks) }
}
