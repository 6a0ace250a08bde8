// Her three tin pans. They ring loudly enough to be heard anywhere in the house.
import ./structure { Spot }

pub const letters: List<Char> = ['A', 'B', 'C']

// An unbroken run of drips, from its first tick to its latest.
pub data Spell { first: Size, latest: Size }

// `covers` is the spots that a drip would land on if the pan weren't there.
pub data Pan { letter: Char, covers: List<Spot>, spell: Spell? = none }

pub fn Pan.is_ringing(self, now: Size) -> Bool { @spell?.latest == now }

pub fn Pan.catch_drip(edit self, now: Size) {
  first = if @spell is some(spell) and spell.latest + 1 == now { spell.first } else { now }
  @spell = Spell { first, latest: now }
}

// Returns a pan that's still in her hands.
pub fn spare_letter(set_out: [Pan]) -> Char? {
  letters.first_where(letter => not set_out.any(pan => pan.letter == letter))
}

test "a drip after a pause starts a new spell" {
  var pan = Pan { letter: 'A', covers: [] }
  for tick in [5, 6, 7] { pan.catch_drip(tick) }
  expect pan.spell == Spell { first: 5, latest: 7 } and pan.is_ringing(7) and not pan.is_ringing(8)
  pan.catch_drip(9)
  expect pan.spell == Spell { first: 9, latest: 9 }
}
