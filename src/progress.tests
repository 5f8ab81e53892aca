import cores
import server/scenarios { CommandResult, run_command }

// The worker with the greatest count gets there first.
fn show_backward() -> u8 {
  cores.each(3, worker => {
    _ = tasks.sleep(1s * worker)
    var progress = Progress()
    progress.show(3000 - 1000 * worker)
  })

  0
}

test "the lines come in order, even if a worker is slow to write its own" with scenarios {
  stderr = [1000, 2000, 3000].map(count => "Still searching: {count} shapes measured.\n").join("")
  scenarios.run(show_backward, autostart: false, () => {
    expect run_command("") == CommandResult { stderr }
  })
}
