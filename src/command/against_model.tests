// Compares the command with the plain model, on generated histories.
import server/scenarios { Peers, read_file, run_command, write_file }
import ../model { FileKind, World }
import ./harness {
  command, example_grid, kind_lists, not_kept, rerun_ranges, saved_lists, with_grid, written_over,
}

with scenarios
with Peers = example_grid()

fn each_choice_of_kinds() -> List<FileKind> {
  choice: [FileKind] = each([FileKind.tree], [FileKind.tree, :hist], [FileKind.hist, :tree])
  choice
}

fn each_choice_of_kinds_or_none() -> List<FileKind> {
  if each(false, true) { each_choice_of_kinds() } else { [] }
}

fn chosen_files(is_chosen: [Bool; 6]) -> List<Int> {
  List.filled_by(6, file => file).filter(file => is_chosen[file])
}

fn file_lines(files: [Int]) -> Text { files.map(file => "{model.file_name(file)}\n").join("") }

// Plays the story with the world's approved list, and with these files in analysed.txt. It's given
// the command for that world and those kinds, with no --keep.
fn with_world(world: World, wanted: [FileKind], analysed: [Int], story: fn(Str)) {
  flag = if world.allows_unapproved { " --allow-unapproved" } else { "" }
  given = wanted.map(kind => " --kind '{kind}=*.{kind}'").join("")
  with_grid(model.ranges(world.approved), () => {
    write_file("analysed.txt", file_lines(analysed))
    story("{command} recovery{flag}{given}")
  })
}

// ## The lists, the summary and the warnings

fn expect_as_modeled(world: World, wanted: [FileKind], keep: List<Int>? = none) {
  listed = keep else []
  expected = world.expected(wanted, listed)
  with_world(world, wanted, listed, plain_command => {
    run = run_command(plain_command + if keep is none { "" } else { " --keep analysed.txt" })
    named = (expected.selected + expected.skipped.keys()).map(file => model.kind_of(file))
    warnings = wanted.count(kind => not named.has(kind)) + if expected.has_warning { 1 } else { 0 }
    lost = listed.filter(file => not expected.selected.has(file))
    doubts = listed.filter(file => lost.has(file) or world.has_two_successes(file)).map(file => {
      name = model.file_name(file)
      if lost.has(file) { not_kept(name) } else { written_over(name) }
    })

    expect run.exit_code == 0 and run.stderr.lines().size == warnings + doubts.size
    expect run.stderr.ends_with(doubts.join(""))
    if wanted.is_empty() {
      expect read_file("lists/files.txt") == file_lines(expected.selected)
    }

    var last_lines = List<Text>()
    for kind in wanted {
      files = expected.selected.filter(file => model.kind_of(file) == kind)
      expect read_file("lists/files-{kind}.txt") == file_lines(files)
      last_lines.push("Kind {kind}: {files.size} selected")
    }

    if keep is not none {
      last_lines.push("Kept: {listed.size} listed, {listed.size - lost.size} selected")
    }

    expect rerun_ranges() == model.ranges(expected.rerun)

    skipped_list = read_file("lists/skipped.txt") else panic("it was saved")
    expect skipped_list.lines().size == expected.skipped.size
    for at, file in expected.skipped.keys().sorted() {
      expect skipped_list.lines()[at].starts_with(expected.skipped[file])
    }

    (approved_count, left) = (world.approved.count_ones(), expected.rerun.count_ones())
    selected = expected.selected.size
    expect run.stdout.lines()[..2] == [
      "Files: {selected + expected.skipped.size} named by jobs, {selected} selected",
      "Blocks: {approved_count} approved, {approved_count - left} covered, {left} to run again",
    ]
    expect run.stdout.lines()[2..] == last_lines.map(line => line[..])
    if keep is not none { expect_same_when_kept(plain_command, wanted) }
  })
}

// Runs the command again, keeping the file lists that were just saved.
fn expect_same_when_kept(first_command: Str, wanted: [FileKind]) {
  paths: List<Text> = if wanted.is_empty() {
    ["lists/files.txt"]
  } else {
    wanted.map(kind => "lists/files-{kind}.txt")
  }

  before = paths.map(path => read_file(path))
  expect run_command(first_command + paths.map(path => " --keep {path}").join("")).exit_code == 0
  expect paths.map(path => read_file(path)) == before
}

test "the lists match a plain model's" (world: World) with Peers = world.grid() {
  expect_as_modeled(world, [])
}

test "the kinds' lists match a plain model's" (world: World) with Peers = world.grid() {
  expect_as_modeled(world, each_choice_of_kinds())
}

test "the kinds' lists match a plain model's where complete sets compete" (rivals: [model.Rival; 3])
    with Peers = model.contest(rivals).grid() {
  expect_as_modeled(model.contest(rivals), each_choice_of_kinds())
}

test "the lists match a plain model's when files are kept" (world: World, is_listed: [Bool; 6])
    with Peers = world.grid() {
  expect_as_modeled(world, each_choice_of_kinds_or_none(), chosen_files(is_listed))
}

test "the lists match a plain model's where kept files compete" (
  rivals: [model.Rival; 3],
  is_listed: [Bool; 6],
) with Peers = model.contest(rivals).grid() {
  expect_as_modeled(model.contest(rivals), each_choice_of_kinds_or_none(), chosen_files(is_listed))
}

test "the lists and warnings match a plain model's where attempts reuse a kept name" (
  reuses: [model.Reuse; 4],
) with Peers = model.reuse_of_names(reuses).grid() {
  expect_as_modeled(model.reuse_of_names(reuses), each_choice_of_kinds_or_none(), [0, 1])
}

test "the lists match a plain model's where a job's times and numbers disagree" (
  reuses: [model.Reuse; 4],
) with Peers = model.retries_of_a_job(reuses).grid() {
  expect_as_modeled(model.retries_of_a_job(reuses), each_choice_of_kinds_or_none(), [0])
}

// ## A list to keep in --out

// Where a list to keep has a file's name.
type Listed = nowhere | in_out | elsewhere | in_both

// Keeps a list in --out and another outside it, and expects a save just if the first loses no name.
fn expect_no_name_dropped(world: World, places: [Listed; 6]) {
  wanted = each_choice_of_kinds_or_none()
  files = List.filled_by(6, file => file)
  in_out = files.filter(file => places[file] is :in_out | :in_both)
  elsewhere = files.filter(file => places[file] is :elsewhere | :in_both)
  listed = files.filter(file => places[file] is not :nowhere)
  expected = world.expected(wanted, listed)
  lost = in_out.filter(file => not expected.selected.has(file))

  // A save with kinds removes files.txt, and replaces a kind's list.
  path: Str = if wanted.size == 2 { "lists/files-hist.txt" } else { "lists/files.txt" }
  with_world(world, wanted, elsewhere, plain_command => {
    write_file(path, file_lines(in_out))
    before = saved_lists() + kind_lists()
    run = run_command("{plain_command} --keep analysed.txt --keep {path}")
    if lost.is_empty() {
      saved = ([read_file("lists/files.txt")] + kind_lists()).map(text => text else "").join("")
      expect run.exit_code == 0 and in_out.all(file => saved.lines().has(model.file_name(file)))
      return
    }

    expect run.exit_code == 2 and run.stdout == "" and saved_lists() + kind_lists() == before
    expect run.stderr.lines().size == lost.size + 1
    for at, file in lost {
      why = expected.skipped.get(file).map(line => copy line.split('\t').list()[2])
        else "no job names it"
      expect run.stderr.lines()[at]
        .starts_with("collisions: can't keep {model.file_name(file)}: {why}")
    }
  })
}

test "each name in a list in --out is selected, or nothing is saved" (
  world: World,
  places: [Listed; 6],
) with Peers = world.grid() {
  expect_no_name_dropped(world, places)
}

test "each name in a list in --out is selected where kept files compete, or nothing is saved" (
  rivals: [model.Rival; 3],
  places: [Listed; 6],
) with Peers = model.contest(rivals).grid() {
  expect_no_name_dropped(model.contest(rivals), places)
}
