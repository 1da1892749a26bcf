// What a person sees of a text. Pasting brings in characters that an editor doesn't show.
import unicode

// Names that look the same have the same key. Capitals and accents still tell names apart.
pub fn name_key(name: Str) -> Text { unicode.nfc(as_seen(name).trim()) }

// The same, but capitals don't tell names apart.
pub fn caseless_key(name: Str) -> Text { unicode.name_key(as_seen(name)) }

// Leaves out the invisible characters, and puts a plain space for each blank one.
pub fn as_seen(text: Str) -> Text {
  var seen = ""
  for char in text.chars {
    if is_blank(char) { seen.push(' ') } else if not is_invisible(char) { seen.push_char(char) }
  }

  seen
}

// The Hangul fillers and the empty Braille pattern look like spaces, though Unicode says they
// aren't.
fn is_blank(char: Char) -> Bool {
  char.is_space() or Int(char) is 0x115f | 0x1160 | 0x3164 | 0xffa0 | 0x2800
}

fn is_invisible(char: Char) -> Bool {
  unicode.is_default_ignorable(char) or unicode.category(char) is :format
}
