import ./helpers { output }
import ./outputs { Name }

test "blank lines are ignored, and so is a carriage return at a line's end" {
  expect parse(each("", "\n", "\r\n", "\r", " \t\r\n\n")).is_empty()
  expect parse(each("a\nb\n", "a\nb", "a\r\n\r\nb\r", "\na\n \nb\n\n")) == ["a", "b"]
}

test "otherwise a line is the exact name" {
  name: Str = each(" a", "a ", "b c", "#a", "*", "a\tb", "a\rb", "a\r", "\u{feff}a", "é")
  expect parse("{name}\r\n") == [name]
}

test "any names that are written one to a line read back" (names: List<Name>) {
  expect parse(names.map(name => "{name}\n").join("")) == names.map(name => "{name}")
}

test "the names that weren't selected are sorted, and each comes once" {
  listed = Set.of(parse("z\nb\na\nB\nz\n"))
  expect not_selected(listed, [output("c"), output("b")]) == ["B", "a", "z"]
}
