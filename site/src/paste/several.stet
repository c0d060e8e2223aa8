// Reads the parts of a paste that say that a question has several right options.

const number_words: List<Text> = [
  "zero", "one", "two", "three", "four", "five", "six", "seven", "eight", "nine", "ten", "eleven",
  "twelve", "thirteen", "fourteen", "fifteen", "sixteen", "seventeen", "eighteen", "nineteen",
  "twenty",
]

// Reads "A, C", "c and a" or "AC" as places in the alphabet. Small letters can't run together,
// since "bad" is a word.
pub fn several_letters(given: Str) -> List<Int>? {
  spaced = given.replace(",", " ").replace(";", " ")
  var positions = List<Int>()
  for word in spaced.words() {
    if word.equals_no_case_ascii("and") { continue }
    capitals: Text = if word.size == 1 { word.upper_ascii() } else { word }
    for byte in capitals.bytes {
      if byte is not 'A'..='Z' { return none }
      positions.push(byte - 'A')
    }
  }

  if positions.size > 1 { positions } else { none }
}

// Whether the wording has brackets such as "(Choose two.)" or "(Select 3)" that give another number
// than this.
pub fn asks_for_another_number(prompt: Str, marked: Int) -> Bool {
  prompt.split('(')
    .list()[1..]
    .any(opened => number_asked(opened) is some(asked) and asked != "{marked}")
}

// Takes what follows an opening bracket. The number stays in figures, as it may be too long for an
// Int.
fn number_asked(opened: Str) -> Text? {
  (inside, some(_)) = opened.cut(')') else return none
  request = inside.trim().trim_suffix(".").lower_ascii()
  ["choose" | "select", number] = request.words().list() else return none
  if number.bytes.all(byte => byte.is_digit()) { return number.trim_start_chars(ascii_set("0")) }
  "{try number_words.find(number)}"
}
