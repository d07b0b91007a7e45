// These tests run the real main on a simulated machine, with its terminal and its disk.
import sockets { FakeSignals }
import system { FakeDisk, FakeEnv, FakeStdin, FakeStdout }
import unix { FakeTerminal }
import extra/tui
import server/scenarios { HostProcess, becomes_true, read_file, start_command, write_file }
import ./form { down, plain_lines, to_score }
import ./samples { guide_keys, record_of }

// The file that README.md's first example leaves.
fn guide_record() -> Text { record_of(samples.from_the_guide()) }

fn screen(program: HostProcess) -> Text {
  var pane = tui.Pane.new(80, 24, 0)
  _ = pane.push(program.terminal_output().bytes)
  pane.frame(0).text()
}

// Types the keys, and waits for the screen to show the text.
fn press(program: HostProcess, keys: Str, expected: Str) {
  program.type_text(keys)
  expect becomes_true(5s, () => screen(program).contains(expected))
}

fn start(arguments: Str = "") -> HostProcess {
  program = start_command(arguments, has_terminal: true)
  press(program, "", "What matters")
  program
}

fn quit(program: HostProcess) -> Int? {
  program.type_text("q")
  program.wait_for_exit(10s)
}

fn is_saved_soon(text: Str) -> Bool {
  becomes_true(1s, () => read_file("decision.md") is some(saved) and saved.contains(text))
}

fn is_gone_soon(program: HostProcess, text: Str) -> Bool {
  becomes_true(1s, () => not screen(program).contains(text))
}

test "a decision is saved on quitting, and reopens" with scenarios {
  scenarios.run(main, autostart: false, () => {
    first = start("layout.md")
    first.type_text(guide_keys)
    expect quit(first) == 0
    expect read_file("layout.md") is some(saved) and saved.contains("**Tabs wins.**")
    expect read_file("layout.md") == guide_record()
    press(start("layout.md"), "\t\t\t\t", "Tabs wins.")
  })
}

test "everyone's answers reopen, on the list of people" with scenarios {
  scenarios.run(main, autostart: false, () => {
    first = start()
    first.type_text("aClarity\rEffort\r\r\r9\r\raTabs\rWizard\r\r9\r3\r5\r5-7\r")
    press(first, "paAnn\rBo\r\r\r\t\t1\r\r7\r5\r5\r7-9\r", "Bo: Wizard wins.")
    expect quit(first) == 0
    expect record.parse(read_file("decision.md") else "")?.decision == samples.ann_and_bo()

    second = start_command("", has_terminal: true)
    press(second, "", "Who is answering?")
    press(second, "\r\x1b[Z", "5.25–5.75")
  })
}

test "one named person has a section but no own winner, until that's undone" with scenarios {
  scenarios.run(main, autostart: false, () => {
    write_file("decision.md", guide_record())
    program = start()
    program.type_text("paAnn\r\r\r")
    expect is_saved_soon("Answers from Ann")
    saved = read_file("decision.md") else ""
    expect saved.contains("The team's comparisons") and not saved.contains("own winner")
    program.type_text("u")
    expect quit(program) == 0 and read_file("decision.md") == guide_record()
  })
}

const record_without_people = """
  # Untitled decision

  ## Data

  ```scorecard
  \{"title":"Untitled decision",
  "criteria":[\{"name":"Clarity","against":[]},\{"name":"Effort","against":["1/3"]}],
  "designs":[\{"name":"Tabs","scores":[\{"low":8,"high":8},\{"low":4,"high":4}]},
  \{"name":"Wizard","scores":[\{"low":5,"high":5},\{"low":6,"high":8}]}]}
  ```
  Agreed on Tuesday.
  """

test "people are added to an earlier record, which keeps its answers and notes" with scenarios {
  scenarios.run(main, autostart: false, () => {
    write_file("decision.md", record_without_people)
    program = start()
    press(program, "paAnn\rann\r", "That name is already in the list.")
    press(program, "\x15Bo\r\r\r\t", "0 of 1 answered")
    program.type_text("tSettings page\r")
    expect quit(program) == 0

    saved = read_file("decision.md") else ""
    expect saved.starts_with("# Settings page\n") and saved.ends_with("```\nAgreed on Tuesday.")
    expect saved.contains("| Tabs   | 7.00 ") and saved.contains("| Wizard | 5.50 ")
    expect saved.contains("- Ann: Tabs wins.\n- Bo: incomplete\n")
  })
}

// The program wrote this before answers could be consistent enough.
const record_with_complaints = """
  # Untitled decision

  <!-- scorecard rewrites all but the notes that you add at the end. -->

  **Tabs wins.**

  The smallest change that alters the winner: lowering Clarity from 54.0% past 43.3% (-10.7 percentage points) puts Wizard ahead of Tabs.

  ## Ranking

  | Place | Design | Total | Range |
  | ----- | ------ | ----- | ----- |
  | 1     | Tabs   | 6.32  |       |
  | 2     | Wizard | 5.76  |       |

  ## Weights

  Each row moves one weight, while the others keep their proportions.

  | Criterion | Weight | Tips at | Change | In favor of |
  | --------- | ------ | ------- | ------ | ----------- |
  | Clarity   | 54.0%  | 43.3%   | -10.7  | Wizard      |
  | Effort    | 29.7%  | 40.8%   | +11.1  | Wizard      |
  | Cost      | 16.3%  | 46.5%   | +30.2  | Wizard      |

  ## Answers that disagree, the worst first

  - Clarity matters 2× as much as Effort, but the other answers imply 1.5×.
  - Clarity matters 3× as much as Cost, but the other answers imply 4×.
  - Effort matters 2× as much as Cost, but the other answers imply 1.5×.

  ## Comparisons

  - Clarity matters 2× as much as Effort
  - Clarity matters 3× as much as Cost
  - Effort matters 2× as much as Cost

  ## Scores

  1 is worst and 9 is best. A range counts as its middle.

  | Design | Clarity | Effort | Cost |
  | ------ | ------- | ------ | ---- |
  | Tabs   | 8       | 4      | 5    |
  | Wizard | 5       | 7      | 6    |

  ## Data

  ```scorecard
  \{"title":"Untitled decision","criteria":[\{"name":"Clarity","against":[]},\{"name":"Effort","against":["1/2"]},\{"name":"Cost","against":["1/3","1/2"]}],"designs":[\{"name":"Tabs","scores":[\{"low":8,"high":8},\{"low":4,"high":4},\{"low":5,"high":5}]},\{"name":"Wizard","scores":[\{"low":5,"high":5},\{"low":7,"high":7},\{"low":6,"high":6}]}]}
  ```
  Agreed on Tuesday.
  """

test "an earlier record is called consistent enough when it's next saved" with scenarios {
  scenarios.run(main, autostart: false, () => {
    write_file("decision.md", record_with_complaints)
    expect quit(start()) == 0 and read_file("decision.md") == record_with_complaints

    program = start()
    program.type_text("tSettings page\r")
    expect quit(program) == 0

    retitled = record_with_complaints.replace("Untitled decision", "Settings page")
    (above, _) = retitled.cut_text("## Answers that disagree")
    below = retitled.cut_text("## Comparisons").1 else panic("it has comparisons")
    expect read_file("decision.md")
      == "{above}These answers are consistent enough.\n\n## Comparisons{below}"
  })
}

test "only looking creates no file" with scenarios {
  scenarios.run(main, autostart: false, () => {
    expect quit(start()) == 0 and read_file("decision.md") is none
  })
}

test "work is saved as it's done, so it survives a kill" with scenarios {
  scenarios.run(main, autostart: false, () => {
    program = start()
    program.type_text(guide_keys)
    expect is_saved_soon("Tabs wins.")
    program.signal(:kill)
    press(start(), "", "Clarity")
  })
}

test "the last edit is saved after Ctrl-C, which isn't a success" with scenarios {
  scenarios.run(main, autostart: false, () => {
    program = start()
    program.type_text("aEffort\r\x03")
    expect program.wait_for_exit(10s) == 130 and is_saved_soon("Effort")
  })
}

test "the last edit is saved after a signal" with scenarios {
  scenarios.run(main, autostart: false, () => {
    program = start()
    press(program, "aEffort\r", "Effort")
    program.signal(each(:term, :hup))
    expect program.wait_for_exit(10s) is not none and is_saved_soon("Effort")
  })
}

test "notes that are added while the form is open are kept" with scenarios {
  scenarios.run(main, autostart: false, () => {
    program = start()
    program.type_text("aEffort\r")
    expect is_saved_soon("Effort")
    write_file("decision.md", "{read_file("decision.md") else ""}\nAgreed on Tuesday.\n")
    program.type_text("Cost\r")
    expect is_saved_soon("Cost") and is_saved_soon("```\n\nAgreed on Tuesday.\n")
  })
}

test "work that an editor has written over is printed on quitting" with scenarios {
  scenarios.run(main, autostart: false, () => {
    program = start()
    program.type_text("aEffort\r")
    expect is_saved_soon("Effort")
    in_editor = "{read_file("decision.md") else ""}Agreed on Tuesday.\n"
    program.type_text("Cost\r\r")
    expect is_saved_soon("Cost")
    write_file("decision.md", in_editor)
    expect quit(program) == 1 and program.terminal_output().contains(`"name":"Cost"`)
    expect read_file("decision.md") == in_editor
  })
}

// What can happen to the file while the form is open.
type Mishap = nothing | removed | emptied | rolled_back | changed | cut_short | replaced | disk_full

fn suffer(mishap: Mishap, earlier: Str) {
  saved = read_file("decision.md") else panic("the test has saved a record")
  match mishap {
    :nothing => {}
    :removed => scenarios.remove_file("decision.md")
    :emptied => write_file("decision.md", "")
    :rolled_back => write_file("decision.md", earlier)
    :changed => write_file("decision.md", saved.replace("Effort", "Speed"))
    :cut_short => write_file("decision.md", saved[..saved.size - 9])
    :replaced => write_file("decision.md", "# Shopping list\n")
    :disk_full => scenarios.main_host().edit_disk(disk => disk.free_bytes = 0)
  }
}

test "whatever happens to the file, the work ends up in it or is printed" with scenarios {
  (mishap, (last_key, usual_code)) = (each(Mishap.all), each(("q", 0), ("\x03", 130)))
  scenarios.run(main, autostart: false, () => {
    program = start()
    program.type_text("aEffort\r")
    expect is_saved_soon("Effort")
    earlier = read_file("decision.md") else ""
    program.type_text("Cost\r\r")
    expect is_saved_soon("Cost")
    ours = read_file("decision.md")
    suffer(mishap, earlier)
    theirs = read_file("decision.md")

    program.type_text(last_key)
    exit_code = program.wait_for_exit(10s)
    is_printed = program.terminal_output().contains(`"name":"Cost"`)
    if mishap is :rolled_back | :changed | :cut_short | :replaced {
      expect exit_code == 1 and is_printed and read_file("decision.md") == theirs
    } else {
      expect exit_code == usual_code and not is_printed and read_file("decision.md") == ours
    }
  })
}

test "whatever happens to the file, a copy that only looked ends quietly" with scenarios {
  mishap = each(Mishap.all)
  scenarios.run(main, autostart: false, () => {
    author = start()
    author.type_text("aEffort\r\r")
    expect quit(author) == 0

    reader = start()
    suffer(mishap, earlier: "")
    theirs = read_file("decision.md")
    expect quit(reader) == 0 and read_file("decision.md") == theirs
  })
}

test "of two copies that edit one record at once, one saves and the other prints" with scenarios {
  scenarios.run(main, autostart: false, () => {
    (one, other) = (start(), start())
    one.type_text("aSpeed\r\r")
    other.type_text("aPrice\r\r")
    expect is_saved_soon("## Data")
    (kept, refused, name) = if is_saved_soon("Speed") {
      (one, other, "Price")
    } else {
      (other, one, "Speed")
    }

    press(refused, "", "Not saved: somebody else has changed the decision in the file")
    expect quit(kept) == 0 and quit(refused) == 1
    expect not is_saved_soon(name) and refused.terminal_output().contains(`"name":"` + name)
  })
}

test "an edit that was refused and undone doesn't let a copy overwrite it later" with scenarios {
  scenarios.run(main, autostart: false, () => {
    write_file("decision.md", guide_record())
    (one, other) = (start(), start())
    one.type_text("\t2")
    expect is_saved_soon("Clarity matters 2×")
    press(other, "\t5", "Not saved")
    press(other, "u", "Clarity matters 3×")
    one.type_text("5")
    expect quit(one) == 0

    theirs = read_file("decision.md") else ""
    scenarios.wait(2s)
    expect theirs.contains("Clarity matters 5×") and screen(other).contains("Not saved")
    expect quit(other) == 1 and other.terminal_output().contains(`"against":["1/3"]`)
    expect read_file("decision.md") == theirs
  })
}

test "a copy that was refused writes nothing while the file is empty or missing" with scenarios {
  (mishap, meanwhile) = (each(Mishap.emptied, Mishap.removed), each("", "6"))
  scenarios.run(main, autostart: false, () => {
    write_file("decision.md", "{guide_record()}Agreed.\n")
    (one, other) = (start(), start())
    one.type_text("\t7")
    expect quit(one) == 0
    press(other, "\t5", "Not saved")

    theirs = read_file("decision.md") else ""
    expect theirs.contains("Clarity matters 7×") and theirs.ends_with("Agreed.\n")
    suffer(mishap, earlier: "")
    nothing = read_file("decision.md")
    other.type_text(meanwhile)
    scenarios.wait(1s)
    expect read_file("decision.md") == nothing

    write_file("decision.md", theirs)
    scenarios.wait(1s)
    expect quit(other) == 1 and read_file("decision.md") == theirs
  })
}

test "a refused copy saves again once it shows what the file holds" with scenarios {
  scenarios.run(main, autostart: false, () => {
    write_file("decision.md", "{guide_record()}Agreed.\n")
    (one, other) = (start(), start())
    one.type_text("\t7")
    expect quit(one) == 0
    press(other, "\t5", "Not saved")
    other.type_text("7")
    expect is_gone_soon(other, "Not saved")
    other.type_text("2")
    expect quit(other) == 0
    expect is_saved_soon("Clarity matters 2×") and is_saved_soon("```\nAgreed.\n")
  })
}

test "a damaged record isn't opened or saved over, even once it's emptied" with scenarios {
  damaged = guide_record().replace(`"1/3"`, `"2/3"`)
  scenarios.run(main, autostart: false, () => {
    write_file("decision.md", damaged)
    refused = start_command("", has_terminal: true)
    expect refused.wait_for_exit(10s) == 1 and read_file("decision.md") == damaged
    expect screen(refused).contains("its data is damaged")

    write_file("decision.md", guide_record())
    program = start()
    write_file("decision.md", damaged)
    press(program, "\t5", "Not saved")
    write_file("decision.md", "")
    program.type_text("6")
    scenarios.wait(1s)
    expect read_file("decision.md") == ""

    write_file("decision.md", guide_record())
    expect is_gone_soon(program, "Not saved") and is_saved_soon("Clarity matters 6×")
  })
}

test "a save that fails is reported, and tried again" with scenarios {
  scenarios.run(main, autostart: false, () => {
    program = start()
    scenarios.main_host().edit_disk(disk => disk.free_bytes = 0)
    press(program, "aEffort\r\r", "Not saved")
    scenarios.main_host().edit_disk(disk => disk.free_bytes = 1 << 20)
    expect is_saved_soon("Effort") and is_gone_soon(program, "Not saved")
    expect quit(program) == 0
  })
}

test "a file that isn't a record is left alone" with scenarios {
  scenarios.run(main, autostart: false, () => {
    write_file("decision.md", "# Shopping list\n")
    program = start_command("", has_terminal: true)
    expect program.wait_for_exit(10s) == 1 and read_file("decision.md") == "# Shopping list\n"
    expect screen(program).contains("it isn't a decision record")
  })
}

// The guide's record is pasted in, between two of these fences.
fn minutes(fence: Str) -> Text {
  "# Minutes\n\nWe chose a layout.\n\n{fence}\n{guide_record()}{fence}\n\n## Actions\n"
}

test "minutes that contain a record are refused and left alone" with scenarios {
  text = minutes(each("````", ""))
  scenarios.run(main, autostart: false, () => {
    write_file("decision.md", text)
    program = start_command("", has_terminal: true)
    expect program.wait_for_exit(10s) == 1 and read_file("decision.md") == text
    expect screen(program).contains("it isn't a decision record")
  })
}

test "a record that becomes minutes while the form is open is left alone" with scenarios {
  text = minutes(each("````", ""))
  scenarios.run(main, autostart: false, () => {
    write_file("decision.md", guide_record())
    program = start()
    write_file("decision.md", text)
    press(program, "tLayout\r", "Not saved")
    expect quit(program) == 1 and program.terminal_output().contains(`"title":"Layout"`)
    expect read_file("decision.md") == text
  })
}

type Variant = crlf | byte_order_mark | quoting_another | only_a_title

// Returns the guide's record in that form, and the notes to put after it.
fn varied(variant: Variant) -> (Text, Text) {
  match variant {
    :crlf => (guide_record().replace("\n", "\r\n"), "Agreed.\r\n")
    :byte_order_mark => ("\u{feff}{guide_record()}", "Agreed.\n")
    :quoting_another => (guide_record(), minutes("````"))
    :only_a_title => {
      block = guide_record().cut_text("## Data\n\n").1 else panic("it has data")
      ("# Untitled decision\n{block}", "Agreed.\n")
    }
  }
}

const mismatch = "The file's report doesn't match its data. The next edit rewrites it."

test "a record opens in each of its forms, and keeps its notes" with scenarios {
  variant = each(Variant.all)
  (text, notes) = varied(variant)
  scenarios.run(main, autostart: false, () => {
    write_file("decision.md", text + notes)
    program = start()
    expect screen(program).contains(mismatch) == (variant is :only_a_title)
    program.type_text("tLayout\r")
    expect quit(program) == 0
    expect read_file("decision.md") == guide_record().replace("Untitled decision", "Layout") + notes
  })
}

test "every step warns of a report that names the wrong winner, until it's saved" with scenarios {
  scenarios.run(main, autostart: false, () => {
    edited = guide_record().replace(`"1/3"`, `"3"`)
    write_file("decision.md", edited)
    reader = start()
    for step in ["Compare", "Review", "Score", "Result", "Criteria"] {
      press(reader, "\t", "[{step}]")
      expect screen(reader).contains(mismatch)
    }

    press(reader, "\x1b[Z", "Wizard wins.")
    expect screen(reader).contains("6.50") and screen(reader).contains("5.00")
    scenarios.wait(1s)
    expect quit(reader) == 0 and read_file("decision.md") == edited

    editor = start()
    scenarios.main_host().edit_disk(disk => disk.free_bytes = 0)
    press(editor, "tLayout\r", "Not saved")
    expect screen(editor).contains(mismatch)
    scenarios.main_host().edit_disk(disk => disk.free_bytes = 1 << 20)
    expect is_saved_soon("**Wizard wins.**")
    expect is_gone_soon(editor, mismatch)
  })
}

test "text added to the report or an earlier wording is warned of, but not a new file"
    with scenarios {
  (text, is_warned): (Text, Bool) = each(
    (guide_record().replace("## Ranking", "We met twice.\n\n## Ranking"), true),
    ("{record_with_complaints}", true),
    ("{guide_record()}We met twice.\n", false),
    ("", false),
  )

  scenarios.run(main, autostart: false, () => {
    write_file("decision.md", text)
    expect screen(start()).contains(mismatch) == is_warned
  })
}

test "a name that was repeated by hand opens with a warning, and can be renamed" with scenarios {
  scenarios.run(main, autostart: false, () => {
    write_file("decision.md", guide_record().replace(`"Wizard"`, `"Tabs"`))
    program = start()
    expect screen(program).contains(mismatch)
    press(program, "{to_score}{down}e2\r\t", "puts Tabs2 ahead of Tabs")
    expect is_gone_soon(program, mismatch)
    lines = plain_lines(screen(program))
    expect ["Tabs wins.", "1 Tabs 7.00", "2 Tabs2 5.50 5.25–5.75"].all(line => lines.has(line))
  })
}

// What's done by hand to a line between a record's comment and its data heading.
type Tampering = nothing | removed | repeated | extended

test "a record is warned of exactly when its report was changed" (
  crowd: samples.Crowd,
  tampering: Tampering,
  pick: u16,
  has_mark: Bool,
) with scenarios {
  written = record_of(crowd.decision(), notes: "Agreed.\n")
  var lines = written.lines().map(line => "{line}")
  at = 3 + pick % ((lines.find("## Data") else panic("it has data")) - 3)
  match tampering {
    :nothing => {}
    :removed => _ = lines.remove(at)
    :repeated => lines.insert(at, lines[at])
    :extended => lines[at].add("!")
  }

  text = (if has_mark { "\u{feff}" } else { "" }) + lines.join(each("\n", "\r\n", "\r"))
  scenarios.run(main, autostart: false, () => {
    write_file("decision.md", text)
    program = start_command("", has_terminal: true)
    press(program, "", "q quit")
    expect screen(program).contains(mismatch) == (tampering is not :nothing)
    expect quit(program) == 0 and read_file("decision.md") == text
  })
}

test "an undo is saved too" with scenarios {
  scenarios.run(main, autostart: false, () => {
    program = start()
    program.type_text("aEffort\r\r")
    expect is_saved_soon("Effort")
    program.type_text("u")
    expect is_saved_soon("There are no criteria.")
  })
}

test "Alt-Backspace in a name leaves the scores alone, and Esc still cancels" with scenarios {
  scenarios.run(main, autostart: false, () => {
    program = start()
    press(program, "{guide_keys}\x1b[Ze", "Rename the design")
    for key in ["\x1b\x7f", "\x1b"] {
      program.type_text(key)
      scenarios.wait(1s)
    }

    expect quit(program) == 0 and is_saved_soon("Tabs wins.")
  })
}

test "a wrong command line exits with 2" with scenarios {
  scenarios.run(main, autostart: false, () => {
    expect start_command("one.md two.md").wait_for_exit(10s) == 2
  })
}

test "it says so if there's no terminal" with scenarios {
  scenarios.run(main, autostart: false, () => {
    program = start_command("")
    expect program.wait_for_exit(10s) == 1 and program.stderr().contains("can't use the terminal")
  })
}

test "the terminal is put back after q, and after SIGTERM"
    with Env = FakeEnv.new(),
      Fs, Disk, FileInfo, FileControl = FakeDisk.new(),
      Signals = FakeSignals.new(),
      Stdin = FakeStdin { input: [], stays_open: true },
      Stdout, Console = FakeStdout.new(),
      Terminal = FakeTerminal.new() {
  run_as_written()  // If the key or the signal were lost, the program would rightly keep running.
  Stdin.after(1s, "q")
  expect main() == 0 and Terminal.mode is :normal

  Signals.after(1s, :term)
  _ = main()
  expect Terminal.mode is :normal and Signals.exit_signal == :term
}
