// The people on the roster, and their jobs.
import json { Json }
import unicode

// The id of a person, a group or a rule. It's compared exactly, and is safe in a URL's path.
pub type Name = Text
  where is_name(it), "must be 1 to 100 letters, digits or ._-@+', and not begin with a dot"

fn is_name(text: Str) -> Bool {
  1 <= text.size <= 100
    and text[0] != '.'
    and text.bytes.all(
      c => c.is_letter() or c.is_digit() or c is '.' | '_' | '-' | '@' | '+' | '\''
    )
}

// A department or a location. It's kept without case or surrounding spaces, so that an export
// which writes "SALES " for "Sales" doesn't look like a transfer.
pub type Label { key: Text }

pub Label is Shown {
  fn text(self) -> Text { @key }
}

pub Label is FromText {
  misfit = "must be 1 to 200 characters, and not blank"

  fn read(text: Str) -> Label? {
    key = unicode.name_key(text)
    if 1 <= key.char_count() <= 200 { Label { key } } else { none }
  }
}

pub data Job is Json { department: Label, location: Label, level: Int }

// Each person's job, by their id.
pub type Roster = Map<Text, Job>
