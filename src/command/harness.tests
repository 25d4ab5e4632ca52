// What the tests of the whole command share. They run the real main on a simulated machine, against
// a fake grid.
import server/scenarios { CommandResult, Peers, peer_address, read_file, write_file }
import ../fake_grid { Grid, record }
import ../history { Record }
import ../main
import ../outputs { Name }

with scenarios
with Peers = example_grid()

// ## Running the command

pub const example_approved = `{"7": [[1, 100]], "8": [[1, 20]]}`

pub const command = "--approved approved.json --out lists zpeak"

pub const tree_only = "{command} --kind 'tree=*/t*.root'"

pub const both_kinds = "{tree_only} --kind 'hist=*/h*.root'"

pub const keeping = "{command} --keep analysed.txt"

pub const keeping_saved = "{command} --keep lists/files.txt"

// Plays the story on a machine that has just these environment variables, and approved.json.
pub fn with_settings(variables: [Str], approved: Str = example_approved, story: fn()) {
  scenarios.run(
    main.main,
    autostart: false,
    settings: variables,
    files: [("approved.json", approved)],
    story,
  )
}

// The same, with the addresses of the servers that the test's `Peers` stands in for.
pub fn with_grid(approved: Str = example_approved, tokens: [Str] = [], story: fn()) {
  addresses: [Str] = ["JOBS_URL={peer_address("jobs")}", "CATALOG_URL={peer_address("catalog")}"]
  with_settings(addresses + tokens, approved, story)
}

// These blocks of run 7, as JSON.
pub fn in_run_7(first: Int, last: Int) -> Text { "\{\"7\": [[{first}, {last}]]}" }

pub fn stored(short_name: Str) -> Text { "/store/{short_name}.root" }

pub fn write_list(path: Str, short_names: [Str]) {
  write_file(path, short_names.map(name => "{stored(name)}\n").join(""))
}

// ## Grids

pub fn example_grid() -> Grid {
  zpeak: List<Record> = [
    record("1", :succeeded, ["whole"]),
    record("2", :succeeded, ["lost"]),
    record("3", :succeeded, ["never-stored"]),
    record("4", :succeeded, ["mixed"]),
    record("1a", :succeeded, ["first-half"], minute: 5),
    record("1b", :failed, ["second-half"], minute: 5),
    record("5", :succeeded, ["plain"]),
  ]
  files: [(Text, Text?)] = [
    ("whole", `{"7": [[1, 40]]}`),
    ("first-half", `{"7": [[1, 20]]}`),
    ("second-half", `{"7": [[21, 40]]}`),
    ("lost", none),
    ("mixed", `{"8": [[11, 25]]}`),
    ("plain", `{"7": [[81, 100]], "8": [[1, 10]]}`),
    ("recovered", `{"7": [[21, 80]], "8": [[11, 20]]}`),
  ]
  recovery: List<Record> = [record("1", :succeeded, ["recovered"], minute: 60)]
  Grid {
    tasks: Map.of_pairs([("zpeak", zpeak), ("recovery", recovery)]),
    files: Map.of_pairs(files),
  }
}

pub fn empty_grid() -> Grid { Grid { tasks: Map.of_pairs([("zpeak", [])]) } }

pub fn grid_with_two_files() -> Grid {
  files: [(Text, Text?)] = [("a", `{"7": [[1, 10]]}`), ("b", `{"7": [[11, 20]]}`)]
  Grid { tasks: Map.of_pairs([("zpeak", [])]), files: Map.of_pairs(files) }
}

// Each file has its first and last block of run 7.
pub fn add_success(job: Str, files: [(Str, Int, Int)], attempt: Int = 0, minute: Int = 0) {
  for (name, first, last) in files { Peers.set_blocks(stored(name), in_run_7(first, last)) }

  outputs: List<Name> = files.map(file => stored(file.0))
  Peers.add_record("zpeak", record(job, :succeeded, outputs, attempt, minute))
}

pub fn add_two_jobs_and_a_log() {
  add_success("1", [("h1", 1, 10), ("t1", 1, 10)])
  Peers.add_record("zpeak", record("1", :succeeded, ["/store/t1.root.log"]))
  add_success("2", [("h2", 11, 20), ("t2a", 11, 15), ("t2b", 16, 20)])
}

// ## What it saved and printed

pub fn saved_lists() -> List<Text?> {
  [read_file("lists/files.txt"), read_file("lists/rerun.json"), read_file("lists/skipped.txt")]
}

pub fn kind_lists() -> List<Text?> {
  [read_file("lists/files-tree.txt"), read_file("lists/files-hist.txt")]
}

pub fn rerun_ranges() -> Text? {
  read_file("lists/rerun.json").map(text => text.words().list().join(""))
}

// Each line of skipped.txt, as the file's short name and the reason.
pub fn reasons() -> List<Text> {
  skipped_list = read_file("lists/skipped.txt") else panic("it was saved")
  skipped_list.lines().map(line => {
    fields = line.split('\t').list()
    "{fields[0].trim_prefix("/store/").trim_suffix(".root")}: {fields[2]}"
  })
}

pub fn refusal(exit_code: u8, message: Str) -> CommandResult {
  CommandResult { exit_code, stderr: "collisions: {message}\n" }
}

pub fn not_kept(name: Str) -> Text { "collisions: listed to keep, but not selected: {name}\n" }

pub fn written_over(name: Str) -> Text {
  "collisions: listed to keep, but may have been written over: {name}\n"
}
