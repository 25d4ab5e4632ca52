// The command's main job, from its options to its lists. Its other tests are in command/, by
// subject.
import server/scenarios { CommandResult, Peers, read_file, run_command }
import ./command/harness { command, example_grid, rerun_ranges, with_grid }

with scenarios
with Peers = example_grid()

test "a task with split, lost and mixed outputs" {
  with_grid(() => {
    expect run_command(command) == CommandResult {
      stdout: "Files: 7 named by jobs, 2 selected\nBlocks: 120 approved, 50 covered, 70 to run again\n",
    }

    expect read_file("lists/files.txt") == "first-half\nplain\n"
    expect rerun_ranges() == `{"7":[[21,80]],"8":[[11,20]]}`
    expect read_file("lists/skipped.txt") == """
      lost\tjob 2, attempt 0\tthe catalog says it's unavailable
      mixed\tjob 4, attempt 0\tit has unapproved blocks
      never-stored\tjob 3, attempt 0\tthe catalog doesn't know it
      second-half\tjob 1b, attempt 0\tits attempt's state is failed
      whole\tjob 1, attempt 0\tit overlaps first-half

      """
  })
}

test "--allow-unapproved uses the mixed file" {
  with_grid(() => {
    expect run_command("{command} --allow-unapproved").exit_code == 0
    expect read_file("lists/files.txt") == "first-half\nmixed\nplain\n"
    expect rerun_ranges() == `{"7":[[21,80]]}`
  })
}

test "a second task that ran the rerun list completes the first, even if it's named twice" {
  with_grid(() => {
    expect run_command(command).exit_code == 0
    expect run_command("{command} recovery recovery").exit_code == 0
    expect read_file("lists/files.txt") == "first-half\nplain\nrecovered\n"
    expect rerun_ranges() == `{}`
  })
}
