// The lists of files that are already analysed, which are selected ahead of newer ones.
import ./attempts { Attempts, Entry }
import ./outputs { Output }
import ./report
import ./owners

// Reads a name from each line that isn't blank. `lines` won't do, since it drops a byte-order mark,
// and a file's name may begin with one.
pub fn parse(text: Str) -> List<Text> {
  claim every name: Text { result.has(name) == is_named(name, text.parts('\n')) }

  var names = List<Text>()
  for line in text.split('\n') {
    name = line.trim_suffix("\r")
    if not name.is_blank() { names.push(name) }
  }

  names
}

// A file list that was saved reads back as just its files' names.
pub proof fn saved_list_reads_back(text: Str, files: [Output]) {
  require report.names_just(text, files)
  claim if parse(text) returns names {
    every name: Text {
      names.has(name) == any file in files { file.name == name }
    }
  }

  prove every file in files { not file.name.has('\r') } by { outputs.name_is_one_field(file.name) }
}

// The listed names that no selected file has.
pub fn not_selected(listed: Set<Text>, selected: [Output]) -> List<Text> {
  claim every name: Text {
    result.has(name) == (listed.has(name) and not any file in selected { file.name == name })
  }

  found =
    Set.of<Text>(selected.filter_map(file => if listed.has(file.name) { file.name } else { none }))
  listed.difference(found).keys().sorted()
}

// Why a listed file may not be in the new lists as it was when it was analysed.
pub table Doubt | wording: LogLine {
  not_selected  | "not selected"
  written_over  | "may have been written over"
}

pub data Warning { name: Text, doubt: Doubt }

// Returns the warnings about listed names, in the order of the names.
pub fn warnings(listed: Set<Text>, selected: [Output], attempts: Attempts) -> List<Warning> {
  claim every warning: Warning {
    result.has(warning)
      == (listed.has(warning.name) and is_called_for(warning, selected, attempts.entries))
  }

  rewritten = owners.rewritten(listed, attempts)
  changed = selected.filter(file => rewritten.has(file.name))
  prove every file in changed {
    selected.has(file)
      and listed.has(file.name)
      and owners.is_rewritten(file.name, attempts.entries)
  }

  unsorted = not_selected(listed, selected).map(name => Warning { name, doubt: :not_selected })
    + changed.map(file => Warning { name: file.name, doubt: :written_over })
  prove every warning in unsorted {
    listed.has(warning.name) and is_called_for(warning, selected, attempts.entries)
  }

  unsorted.sorted_by(warning => warning.name[..])
}

// ## The terms of the claims

spec fn is_called_for(warning: Warning, selected: [Output], entries: [Entry]) -> Bool {
  match warning.doubt {
    :not_selected => not any file in selected { file.name == warning.name }
    :written_over => any file in selected {
      file.name == warning.name and owners.is_rewritten(file.name, entries)
    }
  }
}

spec fn is_named(name: Text, lines: [List<u8>]) -> Bool {
  not name.is_blank() and any line in lines { without_return(line) == name.bytes }
}

spec fn without_return(line: [u8]) -> [u8] {
  if line.last() == '\r' { line[..line.size - 1] } else { line }
}
