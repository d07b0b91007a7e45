// Typing a number on Compare or Score. Each digit takes effect at once, and is taken back if the
// number turns out to be off the scale. So in `4-10` on Score, the 4 scores the cell, the dash
// starts a range, the 1 gives 1–4, and the 0 refuses the number and brings back the old score.
import extra/term_ui as ui
import extra/tui
import ./app { App }
import ./decision { Pair }
import ./history { Checkpoint }
import ./ratio { times }
import ./score { Points, between }

pub const refusal = "Not on the scale of 1 to 9. Press Enter to try again."

// `App` ends this at any other edit or an undo, and `view.show` does when the selection moves.
pub type Typing = nothing | number(Number) | refused

// A run of digits and dashes.
pub type Number {
  // What a refusal goes back to.
  before: Checkpoint,
  ends_in_digit: Bool = false,
  // The next digit is the other end of a range that starts here.
  range_start: Points? = none,
}

pub fn Typing.range_start(self) -> Points? {
  if self is :number(number) { number.range_start } else { none }
}

pub type Question = comparison(Pair) | selected_score

type Key =
  | digit(Points)
  | zero
  | dash
  | mark  // It would make a decimal or a fraction.
  | enter
  | escape
  | other

fn key_of(event: tui.Event) -> Key {
  :key(pressed, :plain) = event else return :other
  match pressed {
    :char('0') => :zero
    :char('-') => :dash
    :char('.' | ',' | '/') => :mark
    :char(char) if char.to_digit(10) is some(digit) => :digit(digit)
    :enter => :enter
    :escape => :escape
    else => :other
  }
}

// A step calls this before it checks for Enter itself.
pub fn read_keys(edit app: App, question: Question) {
  ui.intercept_keys(event => {
    if app.prompt is none { app.typing = press(edit app, question, key_of(event)) }
    false  // The key still goes on to the step, which has no use for those of a number.
  })

  if app.typing is :refused and ui.is_pressed(:enter, help: "retry") { app.typing = :nothing }
}

// Acts on the key, and returns what's being typed after it.
fn press(edit app: App, question: Question, key: Key) -> Typing {
  now = app.history.checkpoint()
  number = match app.typing {
    :nothing => Number { before: now }
    :number(so_far) => so_far
    :refused => return if key is :escape | :other { :nothing } else { :refused }
  }

  match key {
    :digit(digit) => {
      answer(edit app, question, number.range_start, digit)
      :number(Number { before: number.before, ends_in_digit: true })
    }
    :zero | :mark if number.ends_in_digit => {
      app.roll_back(number.before)
      :refused
    }
    :zero => :number(Number { ..number, ends_in_digit: true })
    :dash => :number(Number { before: number.before, range_start: low_end(app, question) })
    // The digits so far now stand, and a new run begins. A range still waits for its other end.
    :mark | :enter | :other => :number(Number { before: now, range_start: number.range_start })
    :escape => :nothing
  }
}

fn answer(edit app: App, question: Question, range_start: Points?, digit: Points) {
  match question {
    :comparison(pair) => {
      so_far = app.answers().comparison(pair.first, pair.second) else times(1)
      app.answer(pair, so_far.with_strength(digit))
    }
    :selected_score => app.set_score(between(range_start else digit, digit))
  }
}

// Only a score can be a range, which starts from what's in the cell.
fn low_end(app: App, question: Question) -> Points? {
  match question {
    :comparison(_) => none
    :selected_score => app.answers().score(app.selection.cell)?.low
  }
}
