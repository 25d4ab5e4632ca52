// The folder that the lists are saved in. It's replaced as a whole, since a new file list beside an
// old rerun list would count blocks twice or lose them.
import error
import file_trees
import io
import system
import ./report { Report }

table ListFile | file_name: Str {
  files        | "files.txt"
  rerun        | "rerun.json"
  skipped      | "skipped.txt"
}

fn contents(report: Report, file: ListFile) -> Str {
  match file {
    :files => report.file_list
    :rerun => report.rerun_list
    :skipped => report.skipped_list
  }
}

// Fails if a save would destroy anything but older lists.
pub fn check_replaceable(folder: Path) {
  entries = io.list(folder) catch io.Error { reason: :missing, .. } { return }
  for entry in entries {
    is_list = entry.stat.kind is :file and ListFile.all.any(file => file.file_name == entry.name)
    if not is_list {
      fail error.other("the folder would be replaced, and it holds {entry.name}")
    }
  }
}

pub fn is_own_list(folder: Path, path: Path) -> Bool {
  ListFile.all.any(file => io.is_same_file(path, "{folder}/{file.file_name}"))
}

pub fn save(folder: Path, report: Report) {
  options = system.TreeOptions {
    max_total_bytes: Size.largest(),
    mode: 0o666,
    replace_target: true,
  }

  file_trees.save_tree_with(folder, options, tree => {
    for file in ListFile.all {
      tree.add_file(file.file_name, fill: add => add(contents(report, file)))
    }

    // This comes last, as close as it can be to the moment when the old folder is removed.
    check_replaceable(folder)
  })
}
