import ./helpers { sample_fleet, sample_overrides }

fn lines_of(text: Str) -> Text {
  file = File { name: "f", text }
  lines = split(file) catch unusable {
    return unusable.mistakes.map(mistake => mistake.text()).join("; ")
  }

  lines.map(line => "{line.place} {line.words.join("|")}").join("; ")
}

test lines_of {
  ""                                 => ""
  "# title\n\n  a\tb # why\r\nc"     => "f:3 a|b; f:4 c"
  "\u{feff}a"                        => "f:1 a"
  "a \\ # why\n# more\n b\t\\\nc\nd" => "f:1 a|b|c; f:5 d"
  "a \\\n"                           => "f:1: this line is continued past the end of the file"
  "a \\\nb\\ # why\nc"               => "f:2: a '\\' that continues a line can't touch the word before it"
  "a \\\\\nb"                        => "f:1: a '\\' that continues a line can't touch the word before it"
  "a\\b # c\\\nd"                    => "f:1 a\\b; f:2 d"
  "a \\\n\\\nb \\\nunit"             => "f:4: this row continues the line at f:1, so it can't begin with 'unit'"
  "a unit \\\nin warn \\\nUnit"      => "f:1 a|unit|in|warn|Unit"
  "a \\\nb\u{7}"                     => "f:2: this line has a control character"
  "a\u{1b}[2J"                       => "f:1: this line has a control character"
  "# title\u{85}a\u{85}b"            => "f:1: this line has a control character"
  "# title\ra\rb"                    => "f:1: this line has a control character"
}

// Each line's words, or none if the text is refused.
fn words_in(text: Str) -> List<Text>? {
  file = File { name: "f", text }
  lines = split(file) catch _ { return none }
  lines.map(line => line.words.join(" "))
}

const rows: List<Text> = ["a", "b \\", "c \\ # why", "c\\ # why", "\\", "# why", "# why \\", ""]

test "what's above a blank line and what's below it are read as each would be alone" {
  (above, below) = ("{each(rows)}\n{each(rows)}", "{each(rows)}\n{each(rows)}")
  apart: List<Text>? = if (words_in(above), words_in(below)) is (some(first), some(second)) {
    first + second
  } else {
    none
  }

  for blank in ["", " \t"] { expect words_in("{above}\n{blank}\n{below}") == apart }
}

fn sample_lines() -> List<Text> {
  words_in(sample_fleet + sample_overrides) else panic("the sample can be read")
}

test "wherever a line is wrapped, it keeps its words or is refused" {
  for line in sample_lines() {
    var above = ""
    for char in line.chars {
      found = words_in("{above}\\\n{line[above.size..]}")
      expect found is none or found == [line]
      if above.ends_with(" ") { expect found == [line] }
      above.push_char(char)
    }
  }
}

test "no line becomes part of the one above, whatever is left between them" {
  between = each("", "# last\n", "\\\n", "  # more \\\n  # last\n")
  for line in sample_lines() { expect words_in("modes day \\\n{between}  {line}") is none }
}
