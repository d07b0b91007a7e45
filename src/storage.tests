import sim
import system { FakeDisk }
import ./samples { compared }

with Fs, Disk, FileInfo, FileControl = FakeDisk.new()

fn version(number: Size) -> Analysis { Analysis.of(compared(number, [])) }

fn saved_version() -> Size { open("decision.md").1.criteria.size }

test "after any failed saves, the next one isn't mistaken for a conflict" {
  var storage = open("decision.md").0
  simulate(() => for number in 1..=3 { storage.save("decision.md", version(number)) })
  expect storage.problem is not none or saved_version() == 3

  storage.save("decision.md", version(4))
  expect storage.problem is none and saved_version() == 4
}

test "a crash or a power cut while saving leaves the old record or the new one" {
  var storage = open("decision.md").0
  storage.save("decision.md", version(1))
  simulate(() => sim.with_crashes(() => {
    var restarted = copy storage
    restarted.save("decision.md", version(2))
  }))

  Disk.restart(Sim.below(9))
  expect saved_version() is 1 | 2
}

test "a file that has been replaced by something else isn't overwritten" {
  var storage = open("decision.md").0
  io.save("decision.md", "# Shopping list\n")
  storage.save("decision.md", version(1))
  expect storage.problem == "it isn't a decision record"
  expect io.read_text("decision.md") == "# Shopping list\n"
}
