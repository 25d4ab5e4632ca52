// The lists of files that are already analysed, which are selected ahead of newer ones.
import cli
import io
import system
import ./attempts { Attempts, Entry }
import ./failures { bad_input }
import ./kinds { KindName }
import ./out_folder
import ./outputs { Output }
import ./owners
import ./report
import ./selection { Selection }

// A FILE of --keep, with the names that were read from it. Those names are "listed".
pub data KeepList { file: cli.File, names: List<Text> }

// ## Reading the lists

pub fn read(files: [cli.File]) -> List<KeepList> {
  claim if succeeds {
    result.map(list => list.file) == files and every list in result {
      any read_names(given) returned names { given == list.file and names == list.names }
    }
  }

  files.map(file => KeepList { file, names: read_names(file) })
}

fn read_names(file: cli.File) -> List<Text> {
  claim if succeeds {
    any io.read_text(_, _) returned text { result == parse(text) }
  }

  parse(io.read_text(file.path())) catch e {
    fail bad_input("can't read a list of files to keep: {e}")
  }
}

// Reads a name from each line that isn't blank. `lines` won't do, since it drops a byte-order mark,
// and a file's name may begin with one.
pub fn parse(text: Str) -> List<Text> {
  claim every name: Text { result.has(name) == is_named(name, text.parts('\n')) }

  var names = List<Text>()
  for line in text.split('\n') {
    name = line.trim_suffix("\r")
    if not name.is_blank() { names.push(name) }
  }

  names
}

// A file list that was saved reads back as just its files' names.
pub proof fn saved_list_reads_back(text: Str, files: [Output]) {
  require report.names_just(text, files)
  claim if parse(text) returns names {
    every name: Text {
      names.has(name) == any file in files { file.name == name }
    }
  }

  prove every file in files { not file.name.has('\r') } by { outputs.name_is_one_field(file.name) }
}

pub fn names_in(lists: [KeepList]) -> Set<Text> {
  claim are_names_in(result, lists)

  var names = Set<Text>()
  for list in lists { names.extend(list.names) }
  names
}

// ## Protecting a list in --out

// The names in the lists that a save to this folder would replace or remove.
pub fn names_at_stake(lists: [KeepList], folder: Path, kinds: [KindName]) -> Set<Text> {
  claim if succeeds {
    every list in lists {
      is_left_alone(list.file) or every name in list.names { result.has(name) }
    }
  }

  var names = Set<Text>()
  for list in lists {
    is_at_stake = out_folder.would_replace(folder, kinds, list.file) catch e {
      fail bad_input("can't use --keep: {e}")
    }

    if is_at_stake { names.extend(list.names) }
  }

  names
}

// A list in --out may be the only record of what was analysed, so a save mustn't drop its names.
pub fn check_none_dropped(at_stake: Set<Text>, chosen: Selection) {
  claim succeeds == every name in at_stake {
    any file in chosen.selected { file.name == name }
  }

  dropped = not_selected(at_stake, chosen.selected)
  if dropped.is_empty() { return }
  reasons = Map.of(chosen.skipped, skip => (skip.output.name, report.why(skip)))
  for name in dropped {
    why = system.unquoted_line(reasons.get(name) else "no job names it")
    Log.line("collisions: can't keep {system.unquoted_line(name)}: {why}")
  }

  fail bad_input(
    "nothing was saved, so take those names out of the list, or keep a copy outside --out"
  )
}

// The listed names that no selected file has.
fn not_selected(listed: Set<Text>, selected: [Output]) -> List<Text> {
  claim every name: Text {
    result.has(name) == (listed.has(name) and not any file in selected { file.name == name })
  }

  found =
    Set.of<Text>(selected.filter_map(file => if listed.has(file.name) { file.name } else { none }))
  listed.difference(found).keys().sorted()
}

// ## Warning of listed names

// Why a listed file may not be in the new lists as it was when it was analysed.
table Doubt    | wording: LogLine {
  not_selected | "not selected"
  written_over | "may have been written over"
}

data Warning { name: Text, doubt: Doubt }

pub fn warn_of_listed_names(listed: Set<Text>, selected: [Output], attempts: Attempts) {
  claim warns_of_rewritten(listed, selected, attempts.entries)

  due = warnings(listed, selected, attempts)
  for at, warning in due {
    invariant every done in due[..at] {
      any warn(given) returned _ { given == done }
    }

    warn(warning)
  }

  prove every file in selected {
    if listed.has(file.name) and owners.is_rewritten(file.name, attempts.entries) {
      due.has(Warning { name: file.name, doubt: :written_over })
    }
  }
}

fn warn(warning: Warning) {
  name = system.unquoted_line(warning.name)
  Log.line("collisions: listed to keep, but {warning.doubt.wording}: {name}")
}

// Returns the warnings about listed names, in the order of the names.
fn warnings(listed: Set<Text>, selected: [Output], attempts: Attempts) -> List<Warning> {
  claim every warning: Warning {
    result.has(warning)
      == (listed.has(warning.name) and is_called_for(warning, selected, attempts.entries))
  }

  rewritten = owners.rewritten(listed, attempts)
  changed = selected.filter(file => rewritten.has(file.name))
  prove every file in changed {
    selected.has(file)
      and listed.has(file.name)
      and owners.is_rewritten(file.name, attempts.entries)
  }

  unsorted = not_selected(listed, selected).map(name => Warning { name, doubt: :not_selected })
    + changed.map(file => Warning { name: file.name, doubt: :written_over })
  prove every warning in unsorted {
    listed.has(warning.name) and is_called_for(warning, selected, attempts.entries)
  }

  unsorted.sorted_by(warning => warning.name[..])
}

// ## The terms of the claims

pub spec fn are_names_in(names: Set<Text>, lists: [KeepList]) -> Bool {
  every name: Text {
    names.has(name) == any list in lists { list.names.has(name) }
  }
}

pub spec fn is_left_alone(file: cli.File) -> Bool {
  any out_folder.would_replace(_, _, asked) returned answer { asked == file and not answer }
}

pub spec fn warns_of_rewritten(listed: Set<Text>, selected: [Output], entries: [Entry]) -> Bool {
  every file in selected {
    if listed.has(file.name) and owners.is_rewritten(file.name, entries) {
      any warn(given) returned _ { given.name == file.name and given.doubt is :written_over }
    }
  }
}

spec fn is_called_for(warning: Warning, selected: [Output], entries: [Entry]) -> Bool {
  match warning.doubt {
    :not_selected => not any file in selected { file.name == warning.name }
    :written_over => any file in selected {
      file.name == warning.name and owners.is_rewritten(file.name, entries)
    }
  }
}

spec fn is_named(name: Text, lines: [List<u8>]) -> Bool {
  not name.is_blank() and any line in lines { without_return(line) == name.bytes }
}

spec fn without_return(line: [u8]) -> [u8] {
  if line.last() == '\r' { line[..line.size - 1] } else { line }
}
