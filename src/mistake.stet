// What can be wrong with the input, and where.

// Both count from 1. Columns are those on screen, where some characters take two.
pub data Place { line: Int, column: Int }

pub data Mistake { place: Place?, problem: Problem }

pub type Problem =
  | tab
  | stray_character(Char)
  | unclosed_block
  | bad_name
  | no_drawing
  | bad_rail
  | loose_end

pub fn at(place: Place, problem: Problem) -> Mistake { Mistake { place, problem } }

pub fn overall(problem: Problem) -> Mistake { Mistake { place: none, problem } }

pub fn Mistake.message(self) -> Text {
  place = @place else return @problem.message()
  "line {place.line}, column {place.column}: {@problem.message()}"
}

fn Problem.message(self) -> Text {
  match self {
    :tab => "a tab has no fixed width, so draw with spaces"
    :stray_character(c) => "'{c}' (U+{Int(c).hex(4).upper_ascii()}) isn't a wire, and a name goes in a block, as in [Pump]"
    :unclosed_block => "this block has no ]"
    :bad_name => "a name can't be blank, begin with #, or hold [, = or a control character"
    :no_drawing => "there's no drawing, such as |--[Feed]--[Pump]--|"
    :bad_rail => "the leftmost and rightmost columns are the rails, each one unbroken line of |"
    :loose_end => "this wire has a loose end (wires turn and join only at a +)"
  }
}
