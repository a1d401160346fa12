// Splits a definitions file into lines of words.
import ./syntax

pub data File { name: Text, text: Text }

pub data Place { file: Text, line: Int }

pub Place is Shown {
  fn text(self) -> Text { "{@file}:{@line}" }
}

// Something that keeps the definitions from being checked at all.
pub data Mistake { place: Place?, message: Text }

pub Mistake is Shown {
  fn text(self) -> Text {
    if @place is some(place) { "{place}: {@message}" } else { @message }
  }
}

pub data Unusable { mistakes: List<Mistake> } where mistakes.size > 0

// A line that's continued has the place of its first part.
pub data Line { place: Place, words: List<Str> }

fn is_line_break(char: Char) -> Bool {
  char is '\n'..='\r' | '\u{1c}'..='\u{1e}' | '\u{85}' | '\u{2028}' | '\u{2029}'
}

fn is_control(char: Char) -> Bool { char != '\t' and char.is_unsafe_to_print() }

// Leaves out comments and blank lines, and joins a line that ends with a backslash to the next.
pub fn split(file: File) -> List<Line> {
  var lines = List<Line>(), mistakes = List<Mistake>(), is_continued = false
  for index, text in file.text.lines() {
    place = Place { file: file.name, line: index + 1 }
    (uncommented, _) = text.cut('#')

    // If lines ended some other way, the first comment would hide the rest of the file.
    if text.chars.any(is_line_break) or uncommented.chars.any(is_control) {
      mistakes.push(Mistake { place, message: "this line has a control character" })
      is_continued = false
      continue
    }

    if is_continued and text.trim().is_empty() {
      message = "this line is continued onto a blank line"
      mistakes.push(Mistake { place: lines[lines.size - 1].place, message })
      is_continued = false
    }

    content = uncommented.trim()
    words = content.trim_suffix("\\").words().list()
    if words.is_empty() { continue }

    if is_continued {
      edit line = lines[lines.size - 1]

      // This is what's left when a list's last row is commented out.
      if syntax.is_keyword(words[0]) {
        message = "this row continues the line at {line.place}, so it can't begin with '{words[0]}'"
        mistakes.push(Mistake { place, message })
      }

      line.words.extend(words)
    } else {
      lines.push(Line { place, words })
    }

    // A backslash always ends a word here, where a shell's would join it to the next row's.
    is_continued = content.ends_with("\\")
    if is_continued and content.words().last() != "\\" {
      message = "a '\\' that continues a line can't touch the word before it"
      mistakes.push(Mistake { place, message })
    }
  }

  if is_continued {
    message = "this line is continued past the end of the file"
    mistakes.push(Mistake { place: lines[lines.size - 1].place, message })
  }

  if not mistakes.is_empty() { fail Unusable { mistakes } }
  lines
}
