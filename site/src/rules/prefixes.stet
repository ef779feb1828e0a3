// Tells what a log has put in front of a line from the trace's own text. The timestamps at the
// line's start have already been taken off.
//
// A frame shows what the prefix is, since its own text starts with "at" or "File". The trace's
// other lines are then compared with a frame, in one of three ways:
// - `has_same_prefix` is for a line whose own text starts with known words, such as "... 6 more".
//   Those show where its prefix ends, so that may differ in its numbers, as a line's number does.
// - `after_prefix` is for an error's line, which may start with anything, and may touch its prefix.
//   Only the very same text can safely be taken off that.
// - `after_python_prefix` is for the line under Python's frames. Its indent is all that tells it
//   from a line of source, so even a prefix that varies has to come off. That's done by word count.
import ./error_lines { is_error_class, leading_name }
import ./timestamps { is_at_a_time, is_stamp_name }
import ./words { letters }

// The prefix of a frame of Java, Node or .NET, and what follows its "at". An "at" in a timestamp, a
// sentence or an error's message isn't a frame's.
pub fn cut_at_call(line: Str) -> (Str, Str)? {
  whole = line.trim_end()
  var rest = whole.trim_start()
  loop {
    (word, some(after)) = rest.cut(' ') else return none
    before = whole[..whole.size - rest.size]
    if word == "at" and not is_at_a_time(rest) and could_be_a_prefix(before) {
      return (before, after.trim_start())
    }

    if leading_name(rest) is some(name) and is_error_class(name) { return none }
    rest = after.trim_start()
  }
}

// The prefix of a frame of Python's, with its indent, and what follows its `File "`.
pub fn cut_at_file(line: Str) -> (Str, Str)? {
  (before, some(quoted)) = line.cut_text(`File "`) else return none
  if could_be_a_prefix(before) { (before, quoted) } else { none }
}

const prefix_ends = ascii_set("|:]>-")

// Text that has a plain word, with no indent or end of a prefix after it, is the start of a log's
// own sentence, such as "INFO Connected ".
fn could_be_a_prefix(text: Str) -> Bool {
  if text.ends_with("  ") { return true }
  var rest = text.trim_end()
  while rest.bytes.last() is some(last) and not prefix_ends.has(last) {
    word = rest.cut_last(' ').1 else rest
    start = rest.size - word.size
    if is_plain_word(word) and not is_at_a_time(text[start..]) { return false }
    rest = rest[..start].trim_end()
  }

  true
}

// A sentence's first word may touch its prefix or its quotes, as in INFO:root:Listening.
fn is_plain_word(word: Str) -> Bool {
  own = word[(word.bytes.find_last_where(byte => byte is ':' | ']' | '|' | '"') else -1) + 1..]
  own.bytes.all(byte => letters.has(byte)) and not is_stamp_name(own)
}

fn prefix_of(frame: Str) -> Str { (cut_at_call(frame)?.0 else frame).trim_end() }

// Whether a line has the frame's prefix, and then `start`. A log's own lines have more words.
pub fn has_same_prefix(line: Str, start: Str, frame: Str) -> Bool {
  letters_of(line.cut_text(start).0) == letters_of(prefix_of(frame))
}

fn letters_of(text: Str) -> List<u8> { text.bytes.filter(byte => letters.has(byte)) }

// A blank line may have lost the end of its prefix, which was taken for a timestamp.
pub fn after_prefix(line: Str, frame: Str) -> Str {
  prefix = prefix_of(frame)
  if prefix.starts_with(line) { "" } else { line.trim_prefix(prefix) }
}

// What follows as many words as the frame's prefix has. It's none for a line that's indented
// further than the frame, as a line of source is.
pub fn after_python_prefix(line: Str, frame: Str) -> Str? {
  prefix = frame.cut_text(`File "`).0
  count = prefix.words().list().size
  own = try line.words_n(count + 1).get(count)
  if indent_after(line.cut_text(own).0) > indent_after(prefix) { none } else { own }
}

// How far the text after a prefix is indented, in steps of two. One space may just end the prefix.
pub fn indent_after(prefix: Str) -> Int { (prefix.size - prefix.trim_end().size) / 2 }

// The same, for a line that has the frame's prefix.
pub fn indent_of(line: Str, frame: Str) -> Int {
  own = after_prefix(line, frame)
  (own.size - own.trim_start().size) / 2
}
