// The people on the roster, and their jobs.
import json { Json }
import unicode

// The id of a person, a group or a rule. It's compared exactly, and is safe in a URL's path.
pub type Name = Text
  where is_name(it), "must be 1 to 100 letters, digits or ._-@+', and not begin with a dot"

fn is_name(text: Str) -> Bool {
  1 <= text.size <= 100
    and text[0] != '.'
    and text.bytes.all(
      c => c.is_letter() or c.is_digit() or c is '.' | '_' | '-' | '@' | '+' | '\''
    )
}

// A department or a location. It's kept without case or surrounding spaces, so that an export
// which writes "SALES " for "Sales" doesn't look like a transfer.
pub type Label { key: Text }

pub Label is Shown {
  fn text(self) -> Text { @key }
}

pub Label is FromText {
  misfit = "must be 1 to 200 characters, and not blank"

  fn read(text: Str) -> Label? {
    key = with_one_i(unicode.name_key(text))
    if 1 <= key.char_count() <= 200 { Label { key } } else { none }
  }

  // A start reads the labels of everyone who is held, and those have had their case folded already.
  // But an older release told i from ı.
  fn read_saved(text: Str) -> Label? { Label { key: with_one_i(text) } }
}

const dot_above = '\u{307}'

// Turkish pairs i with İ and ı with I, and a label doesn't say what language it's in, so all four
// are one letter. `name_key` has already turned I into i, and İ into i with a dot above.
fn with_one_i(take key: Text) -> Text {
  if not key.contains("ı") and not key.contains("\u{307}") { return key }
  var letters = "", is_on_i = false
  for c in unicode.nfd(key.replace("ı", "i")).chars {
    if is_on_i and c == dot_above { continue }
    is_on_i = c == 'i' or (is_on_i and goes_before_dot(c))
    letters.push_char(c)
  }

  unicode.nfc(letters)
}

// Whether this is a mark that Unicode puts between a letter and its dot, as it does a cedilla.
fn goes_before_dot(c: Char) -> Bool { unicode.nfd("{dot_above}{c}") != "{dot_above}{c}" }

pub data Job is Json { department: Label, location: Label, level: Int }

// Each person's job, by their id.
pub type Roster = Map<Text, Job>
