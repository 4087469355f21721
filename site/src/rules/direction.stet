// Text that a player typed, inside the page's own sentences. Left alone, letters that run right to
// left pull the figures and names beside them into their run, and a control can turn a line around.

// These begin and end a run that takes the direction of its first letter, and moves nothing else.
const begin_run = '\u{2068}'
const end_run = '\u{2069}'

// Text with nothing that runs right to left needs no run of its own.
pub fn set_apart(typed: Str) -> Text {
  var text = "", needs_run = false
  for c in typed.chars {
    if is_control_of_direction(c) { continue }
    if may_run_right_to_left(c) { needs_run = true }
    text.push_char(if is_break(c) { ' ' } else { c })
  }

  if needs_run { "{begin_run}{text}{end_run}" } else { text }
}

// One of these could end a run early, or take its end for its own.
fn is_control_of_direction(c: Char) -> Bool {
  c is '\u{202a}'..='\u{202e}' | '\u{2066}'..='\u{2069}'
}

// A run can't go on past one of these.
fn is_break(c: Char) -> Bool {
  c is '\t'..='\r' | '\u{1c}'..='\u{1f}' | '\u{85}' | '\u{2028}' | '\u{2029}'
}

// The right-to-left mark, and all the blocks that Unicode keeps for such scripts.
fn may_run_right_to_left(c: Char) -> Bool {
  c is '\u{590}'..='\u{8ff}' | '\u{200f}' | '\u{fb1d}'..='\u{fdff}' | '\u{fe70}'..='\u{feff}'
    or c is '\u{10800}'..='\u{10fff}' | '\u{1e800}'..='\u{1efff}'
}

// No line ends at this, so it stands in for a run's spaces while lines are broken.
pub const figure_space = '\u{2007}'

// A canvas paints each line by itself, so no line may end inside a run.
pub fn with_runs_unbroken(sentence: Str) -> Text {
  var text = "", is_in_run = false
  for c in sentence.chars {
    if c == begin_run or c == end_run { is_in_run = c == begin_run }
    text.push_char(if is_in_run and c == ' ' { figure_space } else { c })
  }

  text
}
