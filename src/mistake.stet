// What can be wrong with the input, and where.
import ./chance { max_places }
import ./component_set { max_components }

// Both count from 1. Columns are those on screen, where some characters take two.
pub data Place { line: Int, column: Int }

pub data Mistake { place: Place?, problem: Problem }

pub type Problem =
  | not_utf8
  | odd_line_break
  | tab
  | stray_character(Char)
  | unclosed_block
  | bad_name
  | look_alike(name: Text, place: Place)
  | no_drawing
  | bad_rail
  | loose_end
  | doubtful_touch
  | unfinished_tie
  | badly_wired_block
  | too_many_components
  | not_on_a_path
  | cannot_fail
  | unmatched_bracket
  | bad_quorum
  | separate_feeds
  | fed_from_inside
  | bad_exit
  | wrong_branch_count(expected: Int, found: Int)
  | joined_branches
  | tied_branches
  | bad_need
  | mixed_need
  | unknown_dependent(Text)
  | needs_itself(Text)
  | bad_chance
  | unknown_name(Text)
  | second_chance(Text)
  | no_chance(Text)

pub fn at(place: Place, problem: Problem) -> Mistake { Mistake { place, problem } }

pub fn overall(problem: Problem) -> Mistake { Mistake { place: none, problem } }

pub fn Mistake.message(self) -> Text {
  place = @place else return @problem.message()
  "line {place.line}, column {place.column}: {@problem.message()}"
}

fn Problem.message(self) -> Text {
  match self {
    :not_utf8 => "the input isn't UTF-8 text"
    :odd_line_break =>
      "a line has to end with LF or CR LF, and not with CR alone or another separator"
    :tab => "a tab has no fixed width, so draw with spaces"
    :stray_character(c) => "'{c}' (U+{Int(c).hex(4).upper_ascii()}) isn't a wire, and a name goes in a block, as in [Pump]"
    :unclosed_block => "this block has no ]"
    :bad_name => "a name can't be blank, begin with #, or hold [, = or a control character"
    :look_alike(name, place) => "this name looks like [{name}] at {place.line}:{place.column}, but has other characters (copy that one if it's the same component, or else make the difference plain)"
    :no_drawing => "there's no drawing, such as |--[Feed]--[Pump]--|"
    :bad_rail => "the leftmost and rightmost columns are the rails, each one unbroken line of |"
    :loose_end => "this wire has a loose end (wires turn and join only at a +)"
    :doubtful_touch => "this + may or may not join what's beside it (put a - between them if it does, or else a space)"
    :unfinished_tie => "this + joins nothing above or below (finish the tie, or draw - instead)"
    :badly_wired_block => "a block needs two wires: left and right, or else above and below"
    :too_many_components => "a drawing can have at most {max_components} different components"
    :not_on_a_path => "this is on no path from the left rail to the right one"
    :cannot_fail => "bare wire joins the rails, so no failure could stop the service"
    :unmatched_bracket => "a group is a column of \{ and a later column of } on the same lines"
    :bad_quorum => "write how many branches are enough, from one to all of them, as in }2/3"
    :separate_feeds => "separate wires enter this group (join them before the \{ if they're one bus, or else draw each feed inside its branch)"
    :fed_from_inside => "a path from outside gets to this \{ from the right, so it could feed one branch or all (join it before the \{ for all, or else after the branch's first block)"
    :bad_exit => "exactly one wire has to leave a group's closing bracket"
    :wrong_branch_count(expected, found) => "this group has {found.with_noun("branch", "branches")}, not {expected} (say how many are enough after the bracket, as in }3/4)"
    :joined_branches => "two of this group's branches are joined, so one path would count twice"
    :tied_branches => "this branch leads on to another of its group, so one path would count twice (end each with a block of its own, repeating names as needed)"
    :bad_need => "expected a need such as [A], [B] need [C] and [D], or [A] needs [C] or [D]"
    :mixed_need => "a need can't mix 'and' with 'or' (write several lines, which all apply)"
    :unknown_dependent(name) => "[{name}] isn't in the drawing, and nothing needs it"
    :needs_itself(name) => "this line makes [{name}] need itself, directly or through others"
    :bad_chance => "expected a chance from 0 to 1 with at most {max_places} places, as in Pump = 0.002 or Pump = 0.2%"
    :unknown_name(name) => "[{name}] isn't in the drawing"
    :second_chance(name) => "[{name}] already has a chance"
    :no_chance(name) => "[{name}] has no chance of failure, though other components do"
  }
}
