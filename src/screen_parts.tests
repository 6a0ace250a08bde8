// Cuts a screen of 80 by 24 into its parts, for tests to read.
import extra/tui { Frame, Style }
import ./grid { Square }

// These don't come from the view, so that a part that moves fails a test. The plan is over the side
// view, the sidebar is to the right of both, and the message is under all three.
const plan_top = 1
const plan_left = 1
const side_view_top = 15
const message_top = 22
const sidebar_left = 51

// A square is two cells wide.
pub type Side = left | right

fn column_of(x: grid.Column, side: Side) -> Int { plan_left + 2 * x + Int(side) }

fn cells_between(line: Str, from: Int, to: Int) -> Text {
  line.pad_end(80).char_list()[from..to].map(char => "{char}").join("")
}

fn cells_at(line: Str, x: grid.Column) -> Text {
  cells_between(line, column_of(x, :left), column_of(x, :right) + 1)
}

pub fn plan_title(screen: Str) -> Text { cells_between(screen.lines()[0], 0, sidebar_left) }

// It starts with the plan's border.
pub fn plan_row(screen: Str, y: grid.Row) -> Text {
  cells_between(screen.lines()[plan_top + y], 0, sidebar_left)
}

// The two cells of a square of the plan.
pub fn plan_at(screen: Str, at: Square) -> Text { cells_at(plan_row(screen, at.y), at.x) }

// The squares of the plan whose cell on this side is one of these characters.
pub fn squares_showing(screen: Str, side: Side, chars: Str) -> Set<Square> {
  rows = screen.lines()[plan_top..].map(line => line.char_list())
  wanted = chars.char_list()
  Set.of(grid.all_squares().filter(at => wanted.has(rows[at.y][column_of(at.x, side)])))
}

// Its seven lines, from the ridge down to the floor.
pub fn side_view(screen: Str) -> List<Str> { screen.lines()[side_view_top..message_top] }

// What the side view has in a square's column, from the top down.
pub fn side_view_at(screen: Str, x: grid.Column) -> List<Text> {
  side_view(screen).map(line => cells_at(line, x))
}

pub fn sidebar_lines(screen: Str) -> List<Text> {
  screen.lines()[..message_top].map(line => copy cells_between(line, sidebar_left, 80).trim())
}

// The sidebar's words, whichever lines they were wrapped onto.
pub fn sidebar_words(screen: Str) -> Text {
  sidebar_lines(screen).join(" ").words().list().join(" ")
}

pub fn clock(screen: Str) -> Text {
  sidebar_lines(screen)[0].words().last() else panic("the top line has the clock")
}

pub fn message_lines(screen: Str) -> List<Text> {
  screen.lines()[message_top..].map(line => copy line.trim())
}

// The message, whichever lines it was wrapped onto.
pub fn message(screen: Str) -> Text { message_lines(screen).join(" ").trim() }

// What a terminal with no color shows in one cell.
pub type Look = (Char, Style)

fn uncolored(frame: Frame) -> List<List<Look>> {
  frame.runs().map(runs => runs.flat_map(run => {
    style = Style { ..run.style, color: :usual, background: :usual }
    run.text.char_list().map(char => (char, style))
  }))
}

// The right-hand cell of each square of the plan, where her findings go, without color.
pub fn findings(frame: Frame) -> Map<Square, Look> {
  cells = uncolored(frame)
  Map.of(grid.all_squares(), at => (at, cells[plan_top + at.y][column_of(at.x, :right)]))
}

// Whether no stained square of the plan looks like one without a stain.
pub fn stains_stand_out(frame: Frame, stains: [Square]) -> Bool {
  looks = findings(frame)
  stained = stains.map(stain => looks[stain])
  looks.all((at, look) => stains.has(at) == stained.has(look))
}

fn is_note(char: Char) -> Bool { char is '·' | '~' | '≈' }

pub type Age = fresh | faded

// The note that the plan has on a square, without color.
pub fn note_at(frame: Frame, at: Square) -> (Char, Age)? {
  (char, style) = findings(frame)[at]
  if is_note(char) {
    (char, if style.dim { :faded } else { :fresh })
  } else {
    none
  }
}

// The notes on the plan and in the side view.
pub fn note_looks(frame: Frame) -> List<Look> {
  uncolored(frame)[..message_top]
    .flat_map(row => row[..sidebar_left].filter(look => is_note(look.0)))
}
