// The folder that the lists are saved in. It's replaced as a whole, since a new file list beside an
// old rerun list would count blocks twice or lose them.
import cli
import error
import file_trees
import io
import system
import ./kinds { KindName }
import ./report { Report }

const rerun_name = "rerun.json"
const skipped_name = "skipped.txt"

fn file_list_name(kind: KindName?) -> Text {
  if kind is some(name) { "files-{name}.txt" } else { "files.txt" }
}

// The lists that a save with these kinds may replace or remove.
fn own_lists(kinds: [KindName]) -> List<Text> {
  kinds.map(kind => file_list_name(kind)) + [file_list_name(none), rerun_name, skipped_name]
}

// Fails if a save would destroy anything but older lists.
pub fn check_replaceable(folder: Path, kinds: [KindName]) {
  lists = own_lists(kinds)
  entries = io.list(folder) catch io.Error { reason: :missing, .. } { return }
  for entry in entries {
    is_list = entry.stat.kind is :file and lists.has(entry.name)
    if not is_list {
      fail error.other("the folder would be replaced, and it holds {entry.name}")
    }
  }
}

// True if the file is anywhere in the folder, all of which a save replaces, or is a hard link to
// one of its lists. Comparing files isn't enough, since another command may save between the looks
// at the two paths.
pub fn would_replace(folder: Path, kinds: [KindName], file: cli.File) -> Bool {
  path = file.path()

  // The program may reach all of the folder, so a path that it can't follow, as to a pipe, isn't
  // there.
  is_inside = io.is_within(path, folder) catch io.Error { reason: :denied, .. } { false }
  is_inside or own_lists(kinds).any(name => io.is_same_file(path, "{folder}/{name}"))
}

pub fn save(folder: Path, report: Report) {
  options = system.TreeOptions {
    max_total_bytes: Size.largest(),
    mode: 0o666,
    replace_target: true,
  }

  file_trees.save_tree_with(folder, options, tree => {
    for list in report.file_lists {
      tree.add_file(file_list_name(list.kind), fill: add => add(list.text))
    }

    tree.add_file(rerun_name, fill: add => add(report.rerun_list))
    tree.add_file(skipped_name, fill: add => add(report.skipped_list))

    // This comes last, as close as it can be to the moment when the old folder is removed.
    check_replaceable(folder, report.file_lists.filter_map(list => list.kind))
  })
}
