// The screen's colors. Each finding has its own character or style too, for terminals without
// color.
import extra/tui { Color, Style }
import ./job { Job, Note }
import ./water { Dampness }

pub const night: Color = :numbered(233)
pub const shadow: Color = :numbered(235)
pub const torchlight: Color = :numbered(237)
pub const slate: Color = :numbered(241)
pub const gray: Color = :numbered(246)
pub const paper: Color = :numbered(253)
pub const timber: Color = :numbered(137)
pub const brick: Color = :numbered(167)
pub const brass: Color = :numbered(221)
pub const steel: Color = :numbered(152)
pub const stain: Color = :numbered(94)
pub const wet: Color = :numbered(45)
pub const damp: Color = :numbered(73)
pub const spray: Color = :numbered(24)
pub const trail: Color = :numbered(18)
pub const aim: Color = :numbered(26)
pub const good: Color = :numbered(84)
pub const dark_good: Color = :numbered(22)
pub const bad: Color = :numbered(210)
pub const dark_bad: Color = :numbered(88)
pub const chalk: Color = :numbered(213)

pub const screen = Style { color: paper, background: night }
pub const quiet = Style { color: gray, background: night }
pub const heading = Style { color: brass, background: night, bold: true }

pub table feel(dampness: Dampness) -> (Char, Color) {
  :dry  => ('·', paper)
  :damp => ('~', damp)
  :wet  => ('≈', wet)
}

// A note from before the latest test is faded.
pub fn note_glyph(work: Job, note: Note) -> (Char, Style) {
  (char, color) = feel(note.feel)
  (char, if work.is_fresh(note) { Style { color } } else { Style { color: gray, dim: true } })
}
