// The kinds of output that each get a list of their own, and which files are of each.
import error
import glob
import system
import ./outputs { Output }

// A kind's name is part of its list's file name.
pub type KindName = Text
  where 1 <= it.size <= 32 and it.bytes.all(byte => byte is 'a'..='z' | '0'..='9' | '_')

// `wildcard` is the user's pattern in glob's notation.
pub type Kind { pub readonly name: KindName, wildcard: Text }

// Reads each NAME=PATTERN.
pub fn parse(options: [Text]) -> List<Kind> {
  // No two kinds share a list.
  claim if succeeds {
    result.size == options.size and result.all_distinct(kind => kind.name)
  }

  var kinds = List<Kind>()
  for option in options {
    kind = parse_one(option)
    if kinds.any(earlier => earlier.name == kind.name) { fail mistake(kind.name, "is given twice") }
    kinds.push(kind)
  }

  kinds
}

fn parse_one(option: Str) -> Kind {
  (given, rest) = option.cut('=')
  pattern = rest else fail mistake(given, "has to be followed by = and a pattern")
  name = KindName.of(given)
    else fail mistake(given, "isn't a name of 1 to 32 characters from a-z, 0-9 and _")
  if pattern.is_empty() { fail mistake(given, "has an empty pattern") }

  // An argument comes with some characters escaped, and a file's name doesn't.
  typed = system.raw_name_bytes(pattern).utf8_lossy()

  // Only * is special here, and glob has two more such characters.
  Kind { name, wildcard: typed.replace(`\`, `\\`).replace("?", `\?`) }
}

fn mistake(name: Str, fault: LogLine) -> error.Error { error.other("{quoted_line(name)} {fault}") }

pub fn Kind.matches(self, file: Str) -> Bool {
  claim never panics
  claim terminates

  glob.matches_wildcard(@wildcard, file)
}

pub fn Kind.files_among(self, files: [Output]) -> List<Output> {
  files.filter(file => @matches(file.name))
}

// Fails if the file would be in two kinds' lists.
pub fn check_unambiguous(kinds: [Kind], file: Str) {
  claim fails == (kinds.count(kind => kind.matches(file)) > 1)

  first = kinds.find_where(kind => kind.matches(file)) else return
  for other in kinds[first + 1..] {
    if other.matches(file) {
      fail error.other("the file {file} matches both {kinds[first].name} and {other.name}")
    }
  }
}
