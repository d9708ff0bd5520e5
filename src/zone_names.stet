// Reads a cell's list of zones. A word that's wrongly taken for a zone cuts its networks off from
// the others and hides their clashes, so one that leaves doubt is refused.
import unicode
import ./spelling

pub data NotAZone { word: Text }

// What people write for every zone, or for no answer, in English and Indonesian.
const stand_ins: List<Text> = [
  "all", "any", "semua", "none", "tidak", "na", "null", "tbd", "unknown",
]

// Returns each zone's spelling key.
pub fn read(cell: Str) -> List<Text> {
  text = spelling.as_seen(cell)

  // A dash stands for a blank.
  if not text.chars.any(is_letter_or_digit) { return [] }

  var names = List<Text>()
  for word in unicode.split_where(text, char => char is ' ' | ',' | ';' | '|') {
    if word.is_empty() { continue }
    key = spelling.key(word)
    if not is_name(word) or stand_ins.has(key) { fail NotAZone { word } }
    names.push(key)
  }

  names
}

fn is_name(word: Str) -> Bool {
  chars = word.char_list()
  is_letter_or_digit(chars[0])
    and not is_joiner(chars[chars.size - 1])
    and chars.all(char => is_letter_or_digit(char) or is_accent(char) or is_joiner(char))
}

fn is_letter_or_digit(char: Char) -> Bool { unicode.is_letter(char) or unicode.is_digit(char) }

fn is_accent(char: Char) -> Bool { unicode.category(char) is :nonspacing_mark | :spacing_mark }

fn is_joiner(char: Char) -> Bool { char is '-' | '_' | '.' }

pub fn NotAZone.message(self) -> Text {
  "has \"{@word}\", which isn't a zone's name; write words such as \"core back-office\""
}
