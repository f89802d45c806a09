// Runs the whole agent on a simulated machine, as a mail server would.
import server/scenarios { CommandResult, main_host, read_file, run_command }
import ./main as agent

with scenarios

// An empty `before` stands for a mailbox that doesn't exist.
fn with_mailbox(before: Str, scene: fn()) {
  scenarios.run(agent.main, autostart: false, scene: () => {
    if not before.is_empty() { scenarios.write_file("mail/ann", before) }
    scene()
  })
}

fn deliver() -> CommandResult { run_command("ann", input: "New") }

fn mailbox() -> Text { read_file("mail/ann") else "" }

test "whichever write or sync fails, the agent says so, and a retry stores the message once" {
  (before, changes_before) = (each("Old", ""), each(0..8))
  with_mailbox(before, () => {
    main_host().edit_disk(disk => { disk.failing_changes = [changes_before] })
    exit_code = deliver().exit_code
    if main_host().edit_disk(disk => disk.failing_changes.is_empty()) {
      expect exit_code == 1 and mailbox() == before
      expect changes_before < 7  // So every change has had its turn.
      expect deliver() == CommandResult {}
    } else {
      expect exit_code == 0
    }

    expect mailbox() == "{before}New"
  })
}

type CallCount = Int where 0 <= it < 40

// Each of `gaps` lets that many calls of the disk through, and fails the next.
fn check_outcome(before: Str, gaps: [Int]) {
  with_mailbox(before, () => {
    main_host().edit_disk(disk => { disk.failing_calls = copy gaps })
    outcome = deliver()
    unmet = main_host().edit_disk(disk => replace(edit disk.failing_calls, []))
    expect outcome.exit_code == 0 or unmet.size < gaps.size
    expect unmet.size == gaps.size or gaps[0] < 39  // So every call can have its turn.
    if outcome.stderr.contains("the message may still be there") {
      expect outcome.exit_code == 1 and unmet.size < gaps.size - 1
      return
    }

    if outcome.exit_code != 0 {
      expect mailbox() == before
      if each(true, false) { scenarios.power_loss() }
      expect deliver() == CommandResult {}
    }

    scenarios.power_loss()
    expect mailbox() == "{before}New"
  })
}

test "whichever call of the disk fails, the message is stored once and survives a power cut" {
  check_outcome(each("Old", ""), [each(0..40)])
}

test "if more calls fail, that still holds unless the agent warns" (
  is_new: Bool,
  first: CallCount,
  later: List<u8>,
) {
  check_outcome(if is_new { "" } else { "Old" }, [first] + later.map(gap => gap % 4))
}

test "the agent warns if the disk won't let it take the message out" {
  with_mailbox("Old", () => {
    scenarios.set_disk_fault(:error_after(2))
    outcome = deliver()
    expect outcome.exit_code == 1 and outcome.stderr.contains("the message may still be there")
  })
}

test "an empty message adds nothing, though it makes a mailbox that's missing" {
  before = each("Old", "")
  with_mailbox(before, () => {
    expect run_command("ann", input: "") == CommandResult {}
    expect read_file("mail/ann") == before
  })
}

test "a name outside the folder, or in a folder that's missing, gets no mailbox" {
  name = each("../ann", "box/ann")
  with_mailbox("", () => {
    expect run_command(name, input: "New").exit_code == 1
    expect main_host().edit_disk(disk => disk.files.is_empty())
  })
}

test "if the mailbox's folder can't be synced, the report has the name that was given" {
  name = each("ann", "box/ann")
  with_mailbox("", () => {
    scenarios.write_file("mail/box/bob", "Old")

    // Making mail/ and opening the mailbox come first.
    main_host().edit_disk(disk => { disk.failing_changes = [2] })
    expect run_command(name, input: "New").stderr
      == "error: \"{name}\": the system reported an error\n"
  })
}
