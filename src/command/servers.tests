// What the two servers are sent, and that no failure of theirs passes for missing data.
import server/scenarios {
  Behavior, Peers, checkpoint, read_file, run_command, set_peer, set_peer_behavior,
}
import ../fake_grid { Trouble, record }
import ./harness { command, example_grid, grid_with_two_files, in_run_7, saved_lists, with_grid }
import ./many_files { expect_lists_of_many_files, grid_with_many_files, save_older_lists }

with scenarios
with Peers = example_grid()

test "each token goes to its own server, and is never printed" {
  with_grid(tokens: ["JOBS_TOKEN=placeholder-jobs", "CATALOG_TOKEN=placeholder-catalog"], () => {
    since = checkpoint()
    expect run_command(command).exit_code == 0
    (pages, lookups) = (since.outgoing_calls("GET /tasks"), since.outgoing_calls("POST /files"))
    expect pages.size == 4 and lookups.size == 1
    expect pages.all(
      call => call.contains("Bearer placeholder-jobs") and not call.contains("placeholder-catalog")
    )
    expect lookups.all(
      call => call.contains("Bearer placeholder-catalog") and not call.contains("placeholder-jobs")
    )
    expect not since.was_logged("placeholder")
  })
}

test "a server that fails is an error, and the old lists stay" {
  with_grid(() => {
    expect run_command(command).exit_code == 0
    before = saved_lists()
    behavior = each(
      Behavior { response: :status(204) },
      Behavior { response: :status(304) },
      Behavior { response: :status(401) },
      Behavior { response: :status(404) },
      Behavior { response: :status(503) },
      Behavior { response: :drop },
      Behavior { delay: 10m },
      Behavior { body: "<html>" },
      Behavior { body: `{"next": null, "files": []}` },
      Behavior { body: `{"jobs": null, "next": null, "files": null}` },
    )
    set_peer_behavior(each("jobs", "catalog"), behavior)
    run = run_command("{command} recovery")
    expect run.exit_code == 1 and run.stdout == ""
    expect saved_lists() == before
  })
}

// ## The job history

test "a page that the server marks as partial doesn't pass for the whole history" {
  with_grid(() => {
    expect run_command(command).exit_code == 0
    before = saved_lists()
    set_peer_behavior("jobs", Behavior {
      response: :status(206),
      body: `{"jobs": [], "next": null}`,
    })

    expect run_command(command).exit_code == 1
    expect saved_lists() == before
  })
}

test "a task that can't be read is an error, even beside one that can" {
  with_grid(() => {
    expect run_command(command).exit_code == 0
    before = saved_lists()
    tasks: Str = each("recovery mistyped", "mistyped recovery")
    expect run_command("--approved approved.json --out lists {tasks}").exit_code == 1
    expect saved_lists() == before
  })
}

test "a success with no word on its outputs is an error, and the old lists stay" {
  with_grid(() => {
    expect run_command(command).exit_code == 0
    before = saved_lists()
    fields = `"job": "1", "attempt": 0, "submitted": "2027-01-05T10:00:00Z", "state": "succeeded"`
    outputs: Str = each("", `, "outputs": null`)
    set_peer_behavior("jobs", Behavior {
      body: "\{\"jobs\": [\{{fields}{outputs}}], \"next\": null}",
    })

    run = run_command(command)
    expect run.exit_code == 1 and run.stdout == ""
    expect run.stderr.contains("succeeded, so it has to list its outputs")
    expect saved_lists() == before
  })
}

test "a history ends only at a page that says so" with Peers = grid_with_two_files() {
  with_grid(in_run_7(1, 20), () => {
    expect run_command(command).exit_code == 0
    before = saved_lists()

    // A page has two records, so b is on the second.
    Peers.add_record("zpeak", record("1", :failed, ["a"]))
    Peers.add_record("zpeak", record("1", :succeeded, ["a"], minute: 5))
    Peers.add_record("zpeak", record("2", :succeeded, ["b"], minute: 5))
    Peers.set_end_mark(each("", `, "next_cursor": "p3"`))
    run = run_command(command)
    expect run.exit_code == 1 and run.stdout == ""
    expect run.stderr.contains("zpeak") and run.stderr.contains("next")
    expect saved_lists() == before

    Peers.set_end_mark(`, "next": null`)
    expect run_command(command).exit_code == 0
    expect read_file("lists/files.txt") == "a\nb\n"
  })
}

// ## The catalog

test "a mistake in a catalog entry names its file and its run" with Peers = grid_with_two_files() {
  with_grid(() => {
    Peers.add_record("zpeak", record("1", :succeeded, ["a"]))
    Peers.set_blocks(
      "a",
      each(
        `{"7": [[1, 10]], "380115": [[9, 3]]}`,
        `{"380115": [[1, 2]], "7": [[1, 10]], "380115": [[3, 9]]}`,
      ),
    )
    run = run_command(command)
    expect run.exit_code == 1 and run.stdout == "" and run.stderr.lines().size == 1
    expect run.stderr.contains("entry for a ") and run.stderr.contains("380115")
  })
}

test "each file gets its own answer, whichever call is answered last"
    with Peers = grid_with_many_files() {
  with_grid(() => {
    _ = save_older_lists()
    Peers.set_trouble(each("f0", "f200", "f400"), :slow)
    since = checkpoint()
    expect run_command(command).exit_code == 0
    expect since.outgoing_calls("POST /files").size == 5
    expect_lists_of_many_files()
  })
}

test "one bad answer among good ones is an error, and the old lists stay"
    with Peers = grid_with_many_files() {
  with_grid(() => {
    older = save_older_lists()
    Peers.set_trouble(each("f0", "f299", "f400"), each(Trouble.refused, :left_out, :cut_short))
    run = run_command(command)
    expect run.exit_code == 1 and run.stdout == ""
    expect saved_lists() == older
  })
}

test "whichever calls fail or come late, the lists are right or are the old ones"
    with Peers = grid_with_many_files() {
  with_grid(() => {
    older = save_older_lists()
    set_peer("catalog", :flaky(each(30, 80)))
    run = simulate(only: [], () => run_command(command))
    if run.exit_code == 0 { return expect_lists_of_many_files() }
    expect run.exit_code == 1 and saved_lists() == older
  })
}
