// Servers that answer with 429.
import server/scenarios { Peers, run_command }
import ../fake_grid { RateLimit }
import ./harness { command, example_grid, in_run_7, rerun_ranges, saved_lists, with_grid }
import ./many_files {
  expect_lists_of_many_files, grid_with_many_files, grid_with_numbered_files, save_older_lists,
}

with scenarios
with Peers = example_grid()

// test/rate_limit.py does the same with a job for each file.
test "a catalog that allows two calls a second is waited for"
    with Peers = grid_with_numbered_files(1, 5000) {
  with_grid(in_run_7(1, 5000), () => {
    Peers.set_rate_limit("catalog", RateLimit { calls: 2 })
    run = run_command(command)
    expect run.exit_code == 0 and run.stdout.starts_with("Files: 5000 named by jobs, 5000 selected")
    expect rerun_ranges() == `{}`
  })
}

test "a server that gives every call a 429 is given up on after two minutes" {
  with_grid(() => {
    expect run_command(command).exit_code == 0
    before = saved_lists()
    Peers.set_rate_limit(each("jobs", "catalog"), RateLimit { calls: 0 })
    began = Clock.monotonic()
    run = run_command("{command} recovery")
    expect 2m <= Clock.monotonic() - began <= 2m + 2s
    expect run.exit_code == 1 and run.stdout == "" and run.stderr.lines().size == 1
    expect saved_lists() == before
  })
}

// Each of these lets a call through at least every 100 s, and asks for no wait over two minutes.
data FairLimit { calls: FewCalls, seconds: Period, retry_after: FairWait? }

type FewCalls = Int where 1 <= it <= 3

type Period = Int where 1 <= it <= 100

type FairWait = Int where 0 <= it <= 120

// The fake also expects that no call is made again sooner than it asked.
test "a rate limit never changes the lists" (limits: [FairLimit; 2])
    with Peers = grid_with_many_files() {
  with_grid(() => {
    _ = save_older_lists()
    for at, peer in ["jobs", "catalog"] {
      FairLimit { calls, seconds, retry_after } = limits[at]
      Peers.set_rate_limit(peer, RateLimit { calls, seconds, retry_after })
    }

    run = run_command("{command} empty empty")
    expect run.exit_code == 0 and run.stderr == ""
    expect_lists_of_many_files()
  })
}

test "a call that waits over two minutes goes on while others are answered, however slowly"
    with Peers = grid_with_many_files() {
  with_grid(() => {
    _ = save_older_lists()
    Peers.set_trouble(each("f0", "f100", "f200", "f300"), :slow)
    (seconds, retry_after) = each((60, 1), (120, 120))
    Peers.set_rate_limit("catalog", RateLimit { calls: 1, seconds, retry_after })
    expect run_command(command).exit_code == 0
    expect_lists_of_many_files()
  })
}

test "calls that are made at once are given up on two minutes after the last answer"
    with Peers = grid_with_many_files() {
  with_grid(() => {
    older = save_older_lists()
    Peers.set_rate_limit("catalog", RateLimit { calls: each(0, 2), seconds: 24 * 3600 })
    began = Clock.monotonic()
    expect run_command(command).exit_code == 1 and saved_lists() == older
    expect 2m <= Clock.monotonic() - began <= 2m + 2s
  })
}
