// The dialog in which the title, or the name of a criterion, a design or a person, is typed.
import extra/term_ui as ui
import ./app { App }
import ./decision { parse_name }
import ./styles

// What a name is being typed for.
pub type Naming =
  | title
  | new_criterion
  | criterion(Size)
  | new_design
  | design(Size)
  | new_person
  | person(Size)

pub data Prompt { naming: Naming, typed: Text = "", problem: Text = "" }

pub fn ask(edit app: App, naming: Naming) {
  typed: Text = match naming {
    :title => if app.decision().has_title() { app.decision().title } else { "" }
    :new_criterion | :new_design | :new_person => ""
    :criterion(at) => app.decision().criteria[at]
    :design(at) => app.decision().designs[at]
    :person(at) => app.decision().people[at]
  }

  app.prompt = Prompt { naming, typed }
}

table prompt_wording(naming: Naming) -> (Str, Str) {
  :title         => ("What are you deciding?", "Enter keeps it. Esc cancels.")
  :new_criterion => ("Add a criterion", "Enter adds it. Enter again when you're done.")
  :criterion(_)  => ("Rename the criterion", "Enter keeps it. Esc cancels.")
  :new_design    => ("Add a design", "Enter adds it. Enter again when you're done.")
  :design(_)     => ("Rename the design", "Enter keeps it. Esc cancels.")
  :new_person    => ("Add a person", "Enter adds them. Enter again when you're done.")
  :person(_)     => ("Rename the person", "Enter keeps it. Esc cancels.")
}

pub fn show(edit app: App) {
  prompt = app.prompt else return
  (title, hint) = prompt_wording(prompt.naming)
  ui.dialog("name", title, () => {
    var typed = copy prompt.typed
    is_submitted = ui.text_input("name", edit typed)
    if typed != prompt.typed { app.prompt = Prompt { naming: prompt.naming, typed } }
    if is_submitted { submit(edit app) }
    if ui.is_pressed(:escape) { app.prompt = none }
    if not prompt.problem.is_empty() { ui.text(prompt.problem, style: styles.error) }
    ui.text(hint, style: styles.muted)
  })
}

// After adding a name, the prompt stays open for the next one, until it's left blank.
fn submit(edit app: App) {
  prompt = app.prompt else return
  is_adding = prompt.naming is :new_criterion | :new_design | :new_person
  apply(edit app, prompt.naming, prompt.typed) catch problem {
    is_done = is_adding and problem is :blank
    app.prompt = if is_done { none } else { Prompt { ..prompt, problem: problem.message } }
    return
  }

  app.prompt = if is_adding { Prompt { naming: prompt.naming } } else { none }
}

fn apply(edit app: App, naming: Naming, typed: Str) {
  name = parse_name(typed)
  match naming {
    :title => app.change((edit decision) => decision.title = name)
    :criterion(at) => app.change((edit decision) => decision.rename_criterion(at, name))
    :new_criterion => {
      app.change((edit decision) => decision.add_criterion(name))
      app.selection.criterion = app.decision().criteria.size - 1
    }
    :design(at) => app.change((edit decision) => decision.rename_design(at, name))
    :new_design => {
      app.change((edit decision) => decision.add_design(name))
      app.selection.cell = app.answers().first_unscored() else panic("a new design has no scores")
    }
    :person(at) => app.change((edit decision) => decision.rename_person(at, name))
    :new_person => {
      app.change((edit decision) => decision.add_person(name))
      app.selection.person = app.decision().people.size - 1
    }
  }
}
