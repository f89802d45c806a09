// Runs the whole agent on a simulated machine, as a mail server would.
import server/scenarios { CommandResult, main_host, read_file, run_command }
import ./main as agent

with scenarios

// An empty `before` stands for a mailbox that doesn't exist.
fn with_mailbox(before: Str, scene: fn()) {
  scenarios.run(agent.main, autostart: false, scene: () => {
    if not before.is_empty() { scenarios.write_file("mail/ann", before) }
    scene()
  })
}

fn deliver() -> CommandResult { run_command("ann", input: "New") }

fn mailbox() -> Text { read_file("mail/ann") else "" }

test "whichever write or sync fails, the agent says so, and a retry stores the message once" {
  (before, changes_before) = (each("Old", ""), each(0..8))
  with_mailbox(before, () => {
    main_host().edit_disk(disk => { disk.failing_changes = [changes_before] })
    exit_code = deliver().exit_code
    if main_host().edit_disk(disk => disk.failing_changes.is_empty()) {
      expect exit_code == 1 and mailbox() == before
      expect changes_before < 7  // So every change has had its turn.
      expect deliver() == CommandResult {}
    } else {
      expect exit_code == 0
    }

    expect mailbox() == "{before}New"
  })
}
