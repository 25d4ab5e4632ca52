// The lists of files that are already analysed, which are selected ahead of newer ones.
import ./outputs { Output }

// Reads a name from each line that isn't blank. `lines` won't do, since it drops a byte-order mark,
// and a file's name may begin with one.
pub fn parse(text: Str) -> List<Text> {
  var names = List<Text>()
  for line in text.split('\n') {
    name = line.trim_suffix("\r")
    if not name.is_blank() { names.push(name) }
  }

  names
}

// The listed names that no selected file has.
pub fn not_selected(listed: Set<Text>, selected: [Output]) -> List<Text> {
  claim every name: Text {
    result.has(name) == (listed.has(name) and not any file in selected { file.name == name })
  }

  found =
    Set.of<Text>(selected.filter_map(file => if listed.has(file.name) { file.name } else { none }))
  listed.difference(found).keys().sorted()
}
