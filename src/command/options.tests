// Mistakes in the command line, the files that it names and the settings, and which is reported
// first.
import server/scenarios { Peers, checkpoint, peer_address, read_file, run_command, write_file }
import ./harness { command, example_grid, refusal, with_grid, with_settings, write_list }

with scenarios
with Peers = example_grid()

test "a wrong command line or approved list is refused before any server is called" {
  with_grid(() => {
    since = checkpoint()
    expect run_command("--approved approved.json --out lists").exit_code == 2
    expect run_command("{command} ..").exit_code == 2
    expect run_command("{command} ./zpeak").exit_code == 2
    expect run_command("--approved other.json --out lists zpeak")
      == refusal(2, `can't read the approved list: "other.json": no such file or folder`)
    write_file("approved.json", `{"7": [[9, 1]]}`)
    expect run_command(command).exit_code == 2
    expect since.outgoing_calls("GET").is_empty() and read_file("lists/files.txt") is none
  })
}

table NamePiece | text: Str {
  letter        | "z"
  dot           | "."
  slash         | "/"
  backslash     | "\\"
  semicolon     | ";"
  question_mark | "?"
  hash          | "#"
  escaped_dot   | "%2e"
  escaped_slash | "%2f"
  escaped_nul   | "%00"
  overlong      | "%c0"
}

test "any task's name is either refused as an option or sent to the server" (
  pieces: List<NamePiece>,
) {
  with_grid(() => {
    since = checkpoint()
    task = pieces.map(piece => piece.text).join("")
    run = run_command("--approved approved.json --out lists '{task}'")
    expect (run.exit_code, since.outgoing_calls("GET").size) is (2, 0) | (1, 1)
  })
}

test "a repeated --approved or --out is refused, ahead of any file or setting" {
  (right, wrong) = (`{"7": [[1, 30]]}`, `{"380115": [[9, 3]]}`)
  (list, given, shown): (Str, Str, Str) = each(
    (right, "--approved b.json --approved a.json --out lists zpeak", "--approved"),
    (right, "--out lists --approved a.json --out=lists zpeak", "--out"),
    (wrong, "--out lists --out other --approved=a.json --approved a.json zpeak", "--approved"),
    (right, "--out lists --out lists --kind --approved --approved a.json zpeak", "--out"),
    (right, "--kind 'Ntuple=*.root' --approved a.json --out lists --out other zpeak", "--out"),
    (right, "--out other --approved a.json --out lists -- --approved", "--out"),
    (
      right,
      "--approved a.json --out lists --allow-unapproved --allow-unapproved --keep k.txt --keep k.txt"
        + " --kind 'tree=*/t*.root' --kind 'hist=*/h*.root' zpeak recovery",
      "JOBS_URL",
    ),
  )
  with_settings([], () => {
    write_file("a.json", list)
    write_file("b.json", `{"8": [[1, 50]]}`)
    write_list("k.txt", ["t1"])
    run = run_command(given)
    expect run.exit_code == 2 and run.stdout == ""
    expect run.stderr.contains(shown) and run.stderr.lines().size == 1
  })
}

table Words       | text: Str {
  approved        | "--approved approved.json"
  joined_approved | "--approved=missing.json"
  out             | "--out lists"
  joined_out      | "--out=other"
  flag            | "--allow-unapproved"
  keep            | "--keep=--approved"  // This names a file.
  task            | "recovery"
}

test "no value on a command line is silently replaced by another" (extra: [Words?; 4]) {
  given = extra.filter_map(words => words)
  (before, after) = (given.first_items(2), given[min(2, given.size)..])
  line = before.map(words => words.text) + [command[..]] + after.map(words => words.text)
  with_settings([], () => {
    write_file("--approved", "")
    expect run_command("{line.join(" ")} -- --out --approved") == refusal(
      2,
      if given.any(words => words is :approved | :joined_approved) {
        "--approved was given twice (see --help)"
      } else if given.any(words => words is :out | :joined_out) {
        "--out was given twice (see --help)"
      } else {
        "JOBS_URL isn't set"
      },
    )
  })
}

test "a wrong --kind is reported first, then the approved list, then a setting, and then --out" {
  (list, given, shown): (Str, Str, Str) = each(
    (`{"380115": [[9, 3]]}`, "--kind 'Ntuple=*.root' --keep missing.txt zpeak", "Ntuple"),
    (`{"7": [[1, 30]`, "zpeak", "soon"),
    (`{}`, "zpeak", "JOBS_URL"),
  )
  with_settings([], list, () => {
    write_file("lists/thesis.tex", "draft\n")
    run = run_command("--approved approved.json --out lists {given}")
    expect run.exit_code == 2 and run.stdout == ""
    expect run.stderr.contains(shown) and run.stderr.lines().size == 1
  })
}

test "a wrong kind is refused by its name, ahead of a missing setting" {
  (given, shown): (Str, Str) = each(
    ("--kind 'hist=*/h*.root' --kind '../tree=*/t*.root'", "../tree"),
    ("--kind 'ntuple=*/a*.root' --kind 'hist=*/h*.root' --kind 'ntuple=*/b*.root'", "ntuple"),
    ("--kind 'hist=*/h*.root' --kind ntuple=", "ntuple"),
    ("--kind 'tree_2=*/year=2027/t[1],*.root' --kind 'hist=*/h*.root'", "JOBS_URL"),
    ("--kind ntuple", "ntuple"),
    ("--kind '-tree=*'", "-tree"),
    ("--kind '=*'", `""`),
    ("--kind 'two\nlines=*'", "lines"),
  )
  with_settings([], `{"7": [[1, 20]]}`, () => {
    run = run_command("--approved approved.json --out lists {given} zpeak")
    expect run.exit_code == 2 and run.stdout == ""
    expect run.stderr.contains(shown) and run.stderr.lines().size == 1
  })
}

test "a mistake in the approved list names its run, even before the servers are set up" {
  (list, wrong): (Str, Str) = each(
    (`{"380001": [[1, 20]], "380115": [[1, 2], [9, 3]], "380207": [[1, 5]]}`, "380115"),
    (`{"380001": [[1, "x"]], "380115": [[1, 5]]}`, "380001"),
    (`{"380001": [[1, 20]], "380207": [1, 5]}`, "380207"),
    (`{"380001": [[1, 20]], "run380115": [[1, 5]]}`, "run380115"),
    (`{"380115": [[1, 20]], "380207": [[1, 5]], "380115": [[30, 40]]}`, "380115"),
  )
  variables: [Str] = each(
    ["JOBS_URL=https://jobs.example", "CATALOG_URL=https://catalog.example"],
    [],
    ["JOBS_URL=nowhere", "CATALOG_URL=nowhere"],
    [
      "JOBS_URL=http://jobs.example", "CATALOG_URL=http://catalog.example",
      "JOBS_TOKEN=placeholder",
    ],
  )
  with_settings(variables, list, () => {
    run = run_command(command)
    expect run.exit_code == 2 and run.stdout == ""
    expect run.stderr.contains(wrong) and run.stderr.lines().size == 1
  })
}

test "the first list that can't be read is named, after the approved list and before a setting" {
  (right, wrong) = (`{"7": [[1, 30]]}`, `{"380115": [[9, 3]]}`)
  (list, given, shown): (Str, Str, Str) = each(
    (right, "--keep analysed.txt", "analysed.txt"),
    (right, "--keep monday.txt --keep tuesday.txt --keep wednesday.txt", "tuesday.txt"),
    (wrong, "--keep analysed.txt", "380115"),
    (right, "--keep lists/files.txt --keep empty.txt", "JOBS_URL"),
    (right, "--keep latin1.txt --keep wednesday.txt", "latin1.txt"),
    (right, "--keep lists --keep wednesday.txt", `"lists"`),
  )
  with_settings([], list, () => {
    write_list("monday.txt", ["a"])
    write_file("lists/files.txt", "/store/a.root\r\n\n/store/b c.root\n/store/a.root")
    write_file("empty.txt", "")
    write_file("latin1.txt", concat(["/store/caf", [0xe9], ".root\n"]))
    run = run_command("--approved approved.json --out lists {given} zpeak")
    expect run.exit_code == 2 and run.stdout == "" and run.stderr.lines().size == 1
    expect run.stderr.contains(shown) and not run.stderr.contains("wednesday.txt")
  })
}

test "a server's address that isn't set is refused" {
  (given, missing): (Str, Str) = each(("JOBS_URL", "CATALOG_URL"), ("CATALOG_URL", "JOBS_URL"))
  variables: [Str] = ["{given}={peer_address("jobs")}"]
  with_settings(variables, () => {
    expect run_command(command) == refusal(2, "{missing} isn't set")
  })
}
