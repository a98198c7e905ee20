// When two ids name the same phone.
import printf
import unicode

pub spec fn is_same_id(a: Text, b: Text) -> Bool { appearance(a) == appearance(b) }

// What a technician sees of an id. One that's pasted into a spreadsheet may bring more with it.
// Letters are left as they are, so p1, P1 and a Cyrillic P1 all differ.
pub fn appearance(id: Str) -> Text {
  var visible = ""
  for char in id.chars {
    if not unicode.is_default_ignorable(char) { visible.push_char(char) }
  }

  printf.replace_control_chars(unicode.words(unicode.nfc(visible)).join(" "))
}
