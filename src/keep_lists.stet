// The lists of files that are already analysed, which are selected ahead of newer ones.
import ./outputs { Output }
import ./report

// Reads a name from each line that isn't blank. `lines` won't do, since it drops a byte-order mark,
// and a file's name may begin with one.
pub fn parse(text: Str) -> List<Text> {
  claim every name: Text { result.has(name) == is_named(name, text.parts('\n')) }

  var names = List<Text>()
  for line in text.split('\n') {
    name = line.trim_suffix("\r")
    if not name.is_blank() { names.push(name) }
  }

  names
}

// A file list that was saved reads back as just its files' names.
pub proof fn saved_list_reads_back(text: Str, files: [Output]) {
  require report.names_just(text, files)
  claim if parse(text) returns names {
    every name: Text {
      names.has(name) == any file in files { file.name == name }
    }
  }

  prove every file in files { not file.name.has('\r') } by { outputs.name_is_one_field(file.name) }
}

// The listed names that no selected file has.
pub fn not_selected(listed: Set<Text>, selected: [Output]) -> List<Text> {
  claim every name: Text {
    result.has(name) == (listed.has(name) and not any file in selected { file.name == name })
  }

  found =
    Set.of<Text>(selected.filter_map(file => if listed.has(file.name) { file.name } else { none }))
  listed.difference(found).keys().sorted()
}

// ## The terms of the claims

spec fn is_named(name: Text, lines: [List<u8>]) -> Bool {
  not name.is_blank() and any line in lines { without_return(line) == name.bytes }
}

spec fn without_return(line: [u8]) -> [u8] {
  if line.last() == '\r' { line[..line.size - 1] } else { line }
}
