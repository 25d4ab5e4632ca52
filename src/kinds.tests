fn is_match(pattern: Str, file: Str) -> Bool { parse_one("k={pattern}").matches(file) }

test "a name ends at the first =, and the kinds keep their order" {
  longest = "x".repeat(32)
  kinds = parse(["tree_2=*/year=2027/t[1],*.root", "0==", "{longest}=*"])
  expect kinds.map(kind => "{kind.name}") == ["tree_2", "0", longest]
  expect kinds[0].matches("/store/year=2027/t[1],a.root") and kinds[1].matches("=")
}

test "a wrong or repeated name, a missing = and an empty pattern are refused" {
  wrong: Text = each(
    "",
    "=*",
    "Tree=*",
    "a-b=*",
    "../a=*",
    "é=*",
    "a =*",
    "{"x".repeat(33)}=*",
    "a",
    "a=",
    "hist=h*",
  )
  expect parse(["hist=h*", "log=*.log", wrong]) fails error.Error { .. }
}

test "a pattern has to match the whole name, and only * is special" {
  expect is_match("*/t*.root", "/store/tmp/h1.root") and is_match("*/t*.root", "/t.root")
  expect not is_match("*/t*.root", "/store/t1.root.log") and not is_match("t*", "/t1")
  expect not is_match("*.root", "t.ROOT") and not is_match("ab*ba", "aba")
  expect not is_match("t?", "t1") and not is_match("t[1]", "t1") and not is_match(`{a,b}`, "a")
  expect is_match(`t?[1]{a,b}\*\`, `t?[1]{a,b}\x\`)
}

test "a character that's escaped in an argument still stands for itself" {
  expect is_match(system.decode_file_name("\u{10feff}*"), "\u{10feff}.root")
}

table Symbol | text: Str {
  star       | "*"
  letter     | "a"
  slash      | "/"
  question   | "?"
  backslash  | "\\"
  accented   | "é"
}

fn spell(symbols: [Symbol]) -> Text { symbols.map(symbol => symbol.text).join("") }

fn is_plain_match(pattern: [Symbol], file: [Symbol]) -> Bool {
  first = pattern.first() else return file.is_empty()
  if first != :star {
    return file.first() == first and is_plain_match(pattern[1..], file[1..])
  }

  is_plain_match(pattern[1..], file) or (file.size > 0 and is_plain_match(pattern, file[1..]))
}

type Word = List<Symbol> where it.size <= 6

test "matching agrees with a plain search" (pattern: Word, filler: Word, other: Word) {
  expect is_match("a{spell(pattern)}", "a{spell(pattern).replace("*", spell(filler))}")
  if pattern.is_empty() { return }
  expect is_match(spell(pattern), spell(other)) == is_plain_match(pattern, other)
}
