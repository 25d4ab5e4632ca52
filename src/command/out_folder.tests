// What a save may replace in --out, and that its lists always come from one run.
import tasks
import server/scenarios {
  Peers, check_all_or_nothing, check_concurrent, read_file, run_command, write_file,
}
import ./harness {
  add_two_jobs_and_a_log, both_kinds, command, empty_grid, example_approved, example_grid, in_run_7,
  kind_lists, refusal, saved_lists, tree_only, with_grid,
}

with scenarios
with Peers = example_grid()

// ## What's refused

test "nothing but older lists is ever replaced" {
  with_grid(() => {
    holds = "can't use --out: the folder would be replaced, and it holds"
    expect run_command(command).exit_code == 0
    expect run_command("--approved lists/rerun.json --out lists zpeak")
      == refusal(2, "{holds} the approved list")
    write_file("lists/thesis.tex", "draft")
    expect run_command(command) == refusal(2, "{holds} thesis.tex")
    expect run_command("--approved approved.json --out approved.json zpeak").exit_code == 2
    expect read_file("lists/thesis.tex") == "draft"
      and read_file("approved.json") == example_approved
  })
}

test "a folder isn't taken for an older list because of its name" {
  with_grid(() => {
    write_file("lists/files.txt/thesis.tex", "draft")
    expect run_command(command).exit_code == 2
    expect read_file("lists/files.txt/thesis.tex") == "draft"
  })
}

test "an approved list that a save with kinds would replace or remove is refused" {
  with_grid(() => {
    name: Str = each("files.txt", "files-tree.txt", "files-hist.txt", "rerun.json", "skipped.txt")
    write_file("lists/{name}", example_approved)
    expect run_command(both_kinds.replace("approved.json", "lists/{name}"))
      == refusal(2, "can't use --out: the folder would be replaced, and it holds the approved list")
    expect read_file("lists/{name}") == example_approved
  })
}

test "another kind's list and a file of two kinds are refused" with Peers = empty_grid() {
  with_grid(in_run_7(1, 20), () => {
    add_two_jobs_and_a_log()
    expect run_command(both_kinds).exit_code == 0
    before = saved_lists() + kind_lists()
    holds = refusal(2, "can't use --out: the folder would be replaced, and it holds files-hist.txt")
    expect run_command(command) == holds and run_command(tree_only) == holds
    expect run_command("{both_kinds} --kind 'part=*2a*'")
      == refusal(2, "can't use --kind: the file /store/t2a.root matches both tree and part")
    expect saved_lists() + kind_lists() == before and read_file("lists/files-part.txt") is none
  })
}

test "a file that's put in the folder while the servers are read isn't lost" {
  with_grid(() => {
    expect run_command(command).exit_code == 0
    before = saved_lists()
    Peers.set_trouble("plain", :slow)
    (run, _) = tasks.all(
      () => run_command("{command} recovery"),
      () => {
        _ = tasks.sleep(5s)
        write_file("lists/thesis.tex", "draft")
      },
    )

    expect run.exit_code == 3 and run.stderr.contains("thesis.tex")
    expect read_file("lists/thesis.tex") == "draft" and saved_lists() == before
  })
}

test "another kind's list that's saved while the servers are read isn't lost" {
  with_grid(() => {
    Peers.set_trouble("plain", :slow)
    (run, _) = tasks.all(
      () => run_command(tree_only),
      () => {
        _ = tasks.sleep(5s)
        write_file("lists/files-hist.txt", "h\n")
      },
    )

    expect run.exit_code == 3 and kind_lists() == [none, "h\n"]
  })
}

test "a folder that can't be made is an error" {
  with_grid(() => {
    expect run_command("--approved approved.json --out no/lists zpeak")
      == refusal(3, `can't save the lists: "no/lists": no such file or folder`)
  })
}

// ## Faults, and commands that run at once

test "whatever fails, the lists are all old or all new" {
  with_grid(() => {
    expect run_command("{command} recovery").exit_code == 0
    newer = saved_lists()
    expect run_command(command).exit_code == 0
    older = saved_lists()

    run = simulate(() => run_command("{command} recovery"))
    expect saved_lists() == newer or (run.exit_code != 0 and saved_lists() == older)
    expect run_command("{command} recovery").exit_code == 0
    expect saved_lists() == newer
  })
}

test "a kill, a power cut or a failing disk at any step of the save leaves the lists whole" {
  with_grid(() => {
    if each(false, true) { expect run_command(command).exit_code == 0 }
    check_all_or_nothing("{command} recovery")
  })
}

test "a kill, a power cut or a failing disk leaves the kinds' lists all old or all new"
    with Peers = empty_grid() {
  with_grid(in_run_7(1, 20), () => {
    expect run_command(each(command, both_kinds)).exit_code == 0
    add_two_jobs_and_a_log()
    check_all_or_nothing(both_kinds)
  })
}

test "two commands at once act as if one ran after the other" {
  with_grid(() => check_concurrent(command, "{command} recovery", busy: ["busy"]))
}

test "two commands with different kinds act as if one ran after the other"
    with Peers = empty_grid() {
  with_grid(in_run_7(1, 20), () => {
    add_two_jobs_and_a_log()

    // A list that only turns up after the first look at the folder is refused at the save.
    refused_late = "can't save the lists: the folder would be replaced, and it holds files-hist.txt"
    check_concurrent(each(command, tree_only), both_kinds, busy: ["busy", refused_late])
  })
}
