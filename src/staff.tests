// Letters whose case is irregular, and marks that go above, below or into a letter.
const tricky = "iIİıíÍìÌîÎįĮịỊḯjJaAżŻßẞſSσςΣǅǰﬁᾳKk \u{307}\u{301}\u{308}\u{323}\u{328}\u{345}"
type Tricky = Int where 0 <= it < 41

// Changes the case as Turkish does, where i goes with İ and ı with I.
fn turkish_upper(text: Str) -> Text { unicode.upper(text.replace("i", "İ")) }
fn turkish_lower(text: Str) -> Text { unicode.lower(text.replace("İ", "i").replace("I", "ı")) }

fn expect_same_in_any_case(text: Str) {
  label = Label.read(text)
  for written in [
    unicode.upper(text),
    unicode.lower(text),
    turkish_upper(text),
    turkish_lower(text),
    unicode.nfd(text),
  ] {
    expect Label.read(written) == label
  }

  // It's saved as it's shown, so that has to read back too.
  if label is some(read) {
    expect Label.read("{read}") == label and Label.read_saved("{read}") == label

    // So does what an older release saved for it.
    expect Label.read_saved(unicode.name_key(text)) == label
  }
}

test "a label is the same in any case, whatever the language" (picks: List<Tricky>) {
  letters = tricky.char_list()
  text = picks.map(at => "{letters[at]}").join("")
  decomposed = unicode.nfd(text)
  expect Label.read(decomposed) == Label.read(text)
  expect_same_in_any_case(decomposed)

  // The capital of Greek's iota subscript is a letter. Unless the text is decomposed first, as
  // Unicode asks, an accent after it moves to that letter, which is more than a change of case.
  if not decomposed.contains("\u{345}") { expect_same_in_any_case(text) }
}

test "so is every letter that has a case" {
  for code in 0..0x20000 {
    letter = Char.of(u32(code)) else continue
    if unicode.is_upper(letter) or unicode.is_lower(letter) { expect_same_in_any_case("{letter}") }
  }
}

test "i, I, İ and ı are one letter, even under an accent, and no other dot is dropped" {
  for (text, shown) in [
    ("iIİı", "iiii"),
    ("İ\u{301}ı\u{301}", "íí"),
    ("İ\u{323}", "ị"),
    ("Żiż", "żiż"),
    ("í\u{307}", "í\u{307}"),
    ("Malmö", "malmö"),
  ] {
    expect Label.read(text)?.key == shown
  }

  expect Label.read("İ".repeat(200)) is not none and Label.read("İ".repeat(201)) is none
}
