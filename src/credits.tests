test "a guest in an artist's name is split off" {
  credit = each(
    "A B feat. C D",
    "A B (Ft. C D)",
    "A  B featuring C D",
    "A B [FEAT. C D]",
    "A B(feat.C D)",
    "A B ( feat. C D )",
    "A B\u{a0}feat.\u{a0}C\u{a0} D;\u{a0}",
  )

  expect names(credit) == ["A B", "C D"]
  name = each("Little Feat", "Was (Not Was)", "Earth, Wind & Fire", "Left.Right", "Sunn O)))")
  expect names(name) == [name]
}

test "the bracket around guests is no part of their names" {
  expect names(each("A (feat. B; C)", "A (feat. B ft. C)", "A (feat. B); C", "A (feat. B) C"))
    == ["A", "B", "C"]
  expect names("É (feat. The (International) Noise)") == ["É", "The (International) Noise"]
}

test "a remark beside the guests isn't an artist, and hides nobody" {
  credit = each("A (feat. B) (Live)", "A (feat. B) - Live", "A (Live feat. B)", "A (feat. B).")
  expect names(credit) == ["A", "B"]
}

test "what joins guests to a name is no part of either" {
  expect names(each("A, feat. B", "A,feat. B", "A - featuring: B")) == ["A", "B"]
  expect names("A (feat. B) & C") == ["A", "B", "C"]
}

test "any cell gives tidy names" (cell: Text) {
  expect names(cell).all(name => not name.is_empty() and name == tidy(name) and not name.has(';'))
}
