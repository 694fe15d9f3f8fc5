// Each letter stands for a line.
fn lines_of(letters: Str) -> List<DraftLine> {
  letters.bytes.map(letter => DraftLine { words: "{Char(letter)}" })
}

// Which of three lines get new fields when they change to these.
fn renewed(letters: Str, was_typed: Bool) -> List<Int> {
  before = UndoGuard(lines_of("abc"))
  var after = copy before
  if was_typed { after.accept_typing(lines_of(letters)) }
  after.follow(lines_of(letters))
  [0, 1, 2].filter(index => after.key_of(index) != before.key_of(index))
}

test "typing in a line, or adding one, leaves every line its fields" {
  expect renewed("axc", true) == [] and renewed("abcd", false) == []
}

test "a line that another tab changes gets new fields, and the others keep theirs" {
  expect renewed("axc", false) == [1]
}

test "every line gets new fields when one is removed, even if another is added" {
  expect renewed(each("bc", "ab", "acd"), false) == [0, 1, 2]
}
