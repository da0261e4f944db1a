// Compares the whole command with the plain model in model.tests.
import random
import server/scenarios { CommandResult, read_file }
import ../main { refusal, run_on, run_tool, with_tool }
import ../model

test "random layouts and rosters give what a plain model expects" (seed: u64) with scenarios {
  var rng = random.new(seed)
  format = model.random_format(edit rng)
  check_against_model(edit rng, format)
}

test "random units and statuses give what a plain model expects" (seed: u64) with scenarios {
  var rng = random.new(seed)
  var format = model.random_format(edit rng)
  format.add_accounts(edit rng)
  check_against_model(edit rng, format)
}

// The messages are compared whole, so this also shows that none of them has a code or a status.
fn check_against_model(edit rng: random.Rng, format: model.Format) {
  before = model.random_roster(edit rng, format, is_new: false)
  after = model.random_roster(edit rng, format, is_new: true)
  first = model.random_id(edit rng)
  (usual, opposite) = if before.is_empty() { ("--empty-old", "") } else { ("", "--empty-old") }
  with_tool(() => {
    var result = run_on(before.text, after.text, format.text(), usual)
    for (name, file) in [("old.csv", before), ("new.csv", after)] {
      if file.complaints.is_empty() { continue }
      expect result == refusal(file.complaints.map(each => "{name}:{each}"))
      expect read_file("out") is none
      return
    }

    mistaken = run_tool(opposite)
    expect mistaken.exit_code == 1 and mistaken.stderr.contains("--empty-old")

    gone = format.leavers(before, after)
    if format.objections(gone, before) is some(messages) {
      expect result == refusal(messages.map(each => "new.csv: {each}"))
      expect read_file("out") is none
      result = run_tool("{usual} --leavers {gone.size}")
    }

    updates = read_file("out") else panic("nothing was written: {result.stderr}")
    expect result == CommandResult { stderr: format.play(updates, before, after) }

    result = run_tool("{usual} --leavers {gone.size} --first '{first}'")
    id = format.named(first, before, after) else {
      expect result.exit_code == 1 and result.stderr.contains("names no tenant")
      expect read_file("out") == updates
      return
    }

    (moved, last_line) = format.with_first(id, updates, before)
    expect read_file("out") == moved
    expect result
      == CommandResult { stderr: format.play(moved, before, after, has_first: true) + last_line }
  })
}
