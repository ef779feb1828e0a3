// Takes a log's timestamps off a line that's been scrubbed. Logs write times in too many forms to
// list, so this goes by what a timestamp is made of.
import ./words { digits, letters, masked_digit, name_bytes, starts_masked }

const stamp_bytes = ascii_set(`0123456789 []()<>{}|:;.,+-/`)

// What follows one of these is part of a frame.
const before_own_words = [" at", ", line", ":line", ", in"]

const calendar = [
  "Monday", "Tuesday", "Wednesday", "Thursday", "Friday", "Saturday", "Sunday", "January",
  "February", "March", "April", "May", "June", "July", "August", "September", "October",
  "November", "December",
]

// "time" is what's inside the marker <time>, and a time such as 02.14.07.311 becomes <address>.
const time_words: Set<Text> =
  Set.of(calendar.flat_map(name => ["{name}", "{name[..3]}"]) + ["time", "address", "am", "pm"])

pub fn without_timestamp(line: Str) -> Text {
  rest = after_stamp(line)

  // A build's log shows Maven's [ERROR] like this, where an error's heading has one space.
  after_level = rest.trim_start().strip_prefix("Error:  ") else return spaced(rest)
  spaced(after_stamp(after_level))
}

// The line keeps its indent, and the bracket of "[cause]" or "[Previous line repeated".
fn after_stamp(line: Str) -> Str {
  stamp = line[..stamp_end(line)].trim_suffix("[").trim_end()
  line[stamp.size..]
}

// Takes off the last words, if they could be a timestamp. Those of a frame may look like one too,
// as in "line 42", "in GET" and "(Int32 ID)", so they stay.
pub fn without_last_timestamp(line: Str) -> Str {
  var kept = line, rest = line.trim_end(), unopened = 0
  while rest.cut_last(' ') is (before, some(word)) and stamp_end(word) == word.size {
    rest = before.trim_end()

    // An "at" between a date and its time goes too.
    if rest.strip_suffix(" at") is some(date) and is_at_a_time(line[date.size + 1..]) {
      last = date.cut_last(' ').1 else date
      if not last.is_empty() and stamp_end(last) == last.size {
        rest = date
        continue
      }
    }

    if before_own_words.any(own => rest.ends_with(own)) or rest == "at" { break }
    unopened += word.count(")") - word.count("(")
    if unopened <= 0 { kept = rest }
  }

  kept
}

// How a time starts once it's scrubbed. It may have been taken for an address or a long number.
const masked_times: List<Text> = ["<time>", "<address>", "{masked_digit.repeat(2)}."]

// Whether text starts with the "at" of "8 January 2027 at 02:14:07", and not with a frame's.
pub fn is_at_a_time(text: Str) -> Bool {
  time = text.strip_prefix("at ") else return false
  if masked_times.any(masked => time.starts_with(masked)) { return true }
  hours = time.bytes.skip(0, digits)
  1 <= hours <= 2 and time.get(hours) is some(':' | '.') and time.get(hours + 1) is some('0'..='9')
}

// .NET's "--->" and "--- End of", and Node's "... 4 lines", are made of a timestamp's characters
// too.
fn stamp_end(line: Str) -> Int {
  var at = 0
  while at < line.size {
    if line[at] is '-' | '.' and line[at..].first_bytes(3) is "---" | "..." { break }
    if stamp_bytes.has(line[at]) {
      at += 1
    } else if starts_masked(line[at..]) {
      at += masked_digit.size
    } else if line[at] == 'a' and is_at_a_time(line[at..]) {
      at += "at".size
    } else {
      end = line.bytes.skip(at, name_bytes)
      if end == at or not is_stamp_name(line[at..end]) { break }
      at = end
    }
  }

  at
}

// It's true of T02, UTC and Jan.8, and of no word that a trace's line could start with.
pub fn is_stamp_name(name: Str) -> Bool {
  var rest = name
  while rest.bytes.find_in(letters) is some(start) {
    end = rest.bytes.skip(start, letters)
    word = rest[start..end]
    if not time_words.has(word) and word.bytes.any(byte => byte is 'a'..='z') { return false }
    rest = rest[end..]
  }

  true
}

// A timestamp that follows a name, as in "web-1 [<time>]at", stays, but becomes a word of its own.
fn spaced(line: Str) -> Text {
  if not line.has('<') { return line }
  for stamp in ["<time>]", "<time>|"] {
    (before, some(after)) = line.cut_text(stamp) else continue
    if not after.starts_with(" ") { return "{before}{stamp} {after}" }
  }

  line
}
