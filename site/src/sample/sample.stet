// A small exam on computing, for trying the page out.
import ../paste/plain_text { read_plain_text }
import ../paste/reading { Reading }

const text: Str = embed "questions.txt"

pub fn questions() -> Reading { read_plain_text(text) }
