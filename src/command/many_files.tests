// Grids with more files than one call to the catalog takes, for the tests of servers and rate
// limits.
import server/scenarios { read_file, run_command, write_file }
import ../fake_grid { Grid, record }
import ../outputs { Name }
import ./harness { in_run_7, rerun_ranges, saved_lists }

// The catalog's calls take 100 names each, and four run at once, so the last file has to wait.
pub const many = 401

// One job names all of these files, which are available. File n has just block n.
pub fn grid_with_numbered_files(first: Int, last: Int) -> Grid {
  var grid = Grid { tasks: Map.of_pairs([("empty", [])]) }, names = List<Name>()
  for n in first..=last {
    grid.set_blocks("f{n}", in_run_7(n, n))
    names.push("f{n}")
  }

  grid.add_record("zpeak", record("1", :succeeded, names))
  grid
}

// Of every three files, one is unknown, one available and one unavailable.
pub fn grid_with_many_files() -> Grid {
  var grid = grid_with_numbered_files(0, many - 1)
  for n in 0..many {
    if n % 3 == 0 { grid.set_unknown("f{n}") }
    if n % 3 == 2 { grid.set_unavailable("f{n}") }
  }

  grid
}

// Saves lists that differ from those for the many files, and returns them.
pub fn save_older_lists() -> List<Text?> {
  write_file("approved.json", "\{\"7\": [[0, {many - 1}]]}")
  expect run_command("--approved approved.json --out lists empty").exit_code == 0
  saved_lists()
}

pub fn expect_lists_of_many_files() {
  available = List.filled_by(many, n => n).filter(n => n % 3 == 1)
  expect read_file("lists/files.txt") == available.map(n => "f{n}\n").sorted().join("")
  gaps = available.map(n => "[{max(n - 2, 0)},{n - 1}]")
  expect rerun_ranges() == "\{\"7\":[{gaps.join(",")}]}"
  skipped = List.filled_by(many, n => n).filter(n => n % 3 != 1).map(n => {
    why = if n % 3 == 0 { "doesn't know it" } else { "says it's unavailable" }
    "f{n}\tjob 1, attempt 0\tthe catalog {why}\n"
  })

  expect read_file("lists/skipped.txt") == skipped.sorted().join("")
}
