// Hides values that look like account numbers. All that the page saves is made of Masked text.
import json { Json }
import unicode
import ./escapes { escape_at }

part proofs/accounts

// The shortest account numbers in common use have eight digits.
const account_digits = 8

pub const bullet: Char = '•'

// Text that has nothing in it that looks like an account number.
pub type Masked { pub readonly text: Text }
  claim has_no_account(@text.chars.remaining())

pub fn Masked.new(text: Str) -> Masked {
  claim result.text.chars.remaining() == mask_accounts(text.char_list())

  chars = mask_accounts(text.char_list())
  masked = Text.from_chars(chars)
  prove masked.char_list().map(c => Int(u32(c))) == chars.map(c => Int(u32(c)))

  Masked { text: masked }
}

// A marker such as <time>, and the characters that it stands for.
pub data Replacement { from: Size, to: Size, marker: List<Char> }
  where not marker.is_empty() and marker.all(c => not is_in_number(c))

// Masks the whole text, and then makes the replacements, which have to be in order.
pub fn mask_and_replace(original: Str, replacements: [Replacement]) -> Masked {
  claim only_has_safe_digits(result, original)

  chars = mask_accounts(original.char_list())
  var kept = List<Char>(), done = 0
  for Replacement { from, to, marker } in replacements {
    // What's kept ends in a marker, so the next piece can't make a longer number with it.
    invariant has_no_account(kept) and (kept.is_empty() or not is_in_number(kept[kept.size - 1]))

    if not (done <= from <= to <= chars.size) { panic("a replacement is out of place") }
    proof copying_is_safe(kept, chars, done, from)
    proof marking_is_safe(kept + chars[done..from], chars, from, to, marker)
    kept.extend(chars[done..from])
    kept.extend(marker)
    done = to
  }

  proof copying_is_safe(kept, chars, done, chars.size)
  kept.extend(chars[done..])
  text = Text.from_chars(kept)
  prove text.char_list().map(c => Int(u32(c))) == kept.map(c => Int(u32(c)))
  prove text.chars.remaining() == kept

  Masked { text }
}

// The characters `from..to`.
pub fn Masked.part(self, from: Int, to: Int) -> Masked {
  require 0 <= from <= to <= @text.char_count()
  claim result.text.chars.remaining() == @text.chars.remaining()[from..to]
  claim every original: Text {
    if only_has_safe_digits(self, original) { only_has_safe_digits(result, original) }
  }

  chars = @text.char_list()
  kept = chars[from..to]
  text = Text.from_chars(kept)
  prove text.char_list().map(c => Int(u32(c))) == kept.map(c => Int(u32(c)))
  proof a_part_has_no_account(chars, from, to)
  prove every all: List<Char> {
    if is_subsequence(chars.filter(is_digit), all) { is_subsequence(kept.filter(is_digit), all) }
  } by {
    a_part_is_safe(chars, from, to, all)
  }

  Masked { text }
}

// Its digits are among those that masking leaves in the original, and in their order.
pub spec fn only_has_safe_digits(masked: Masked, original: Str) -> Bool {
  is_subsequence(
    masked.text.chars.remaining().filter(is_digit),
    mask_accounts(original.chars.remaining()).filter(is_digit),
  )
}

spec fn is_subsequence(some_chars: [Char], all_chars: [Char]) -> Bool {
  wanted = some_chars.last() else return true
  last = all_chars.last() else return false
  earlier = all_chars[..all_chars.size - 1]
  is_subsequence(some_chars, earlier)
    or (wanted == last and is_subsequence(some_chars[..some_chars.size - 1], earlier))
}

// Text is masked as it's read too, since a file may have been written by hand.
pub Masked is StandIn {
  fn stand_in(self) -> Text { copy @text }
  fn from_stand_in(take text: Text) -> Masked? { Masked(text) }
}

pub Masked is Json

// A digit of any script.
fn is_digit(c: Char) -> Bool {
  claim if c.is_digit() { result }

  if c <= '\u{7f}' or c == bullet { c.is_digit() } else { unicode.is_digit(c) }
}

// What people put between an account number's groups: any space, dash or invisible mark, and dots,
// slashes and underscores, which may be full-width.
fn is_separator(c: Char) -> Bool {
  claim if c is ' ' | '-' | '.' | '/' | '_' { result }

  if c <= '\u{7f}' or c == bullet { return c is ' ' | '\t' | '-' | '.' | '/' | '_' }
  c is '\u{2212}' | '\u{ff0e}' | '\u{ff0f}' | '\u{ff3f}'
    or unicode.category(c) is :space_separator | :dash_punctuation | :format
}

fn is_in_number(c: Char) -> Bool { is_digit(c) or is_separator(c) }

// An account number is eight or more digits, with nothing but separators between them.
spec fn is_account(chars: [Char], from: Int, to: Int) -> Bool {
  0 <= from <= to <= chars.size
    and (every at in from..to { is_digit(chars[at]) or is_separator(chars[at]) })
    and chars[from..to].count(is_digit) >= 8
}

spec fn has_no_account(chars: [Char]) -> Bool {
  every to in 0..=chars.size {
    every from in 0..to { not is_account(chars, from, to) }
  }
}

spec fn is_in_account(chars: [Char], at: Int) -> Bool {
  any to in at + 1..=chars.size {
    any from in 0..=at { is_account(chars, from, to) }
  }
}

// An account number counts as it's written, and also once its escaped separators have been read.
fn mask_accounts(chars: [Char]) -> List<Char> {
  claim result.size == chars.size
  claim hides_each_account(result, chars) and hides_each_account(result, with_plain_gaps(chars))
  claim has_no_account(result)

  // Only digits are hidden, and a shorter number is left alone.
  claim every at, c in chars { result[at] == c or (is_digit(c) and result[at] == bullet) }
  claim every at, c in chars {
    result[at] == c or is_in_account(chars, at) or is_in_account(with_plain_gaps(chars), at)
  }

  (masked, plain) = (mask_as_written(chars), with_plain_gaps(chars))
  if plain == chars { return masked }
  masked_plain = mask_as_written(plain)
  both = List.filled_by(chars.size, at => if masked_plain[at] == plain[at] {
    masked[at]
  } else {
    bullet
  })

  proof no_account_is_left(both, chars)
  both
}

// Not one digit of an account number is left.
spec fn hides_each_account(masked: [Char], chars: [Char]) -> Bool {
  masked.size == chars.size and every to in 0..=chars.size {
    every from in 0..to {
      if is_account(chars, from, to) {
        every at in from..to { not (is_digit(chars[at]) and is_digit(masked[at])) }
      }
    }
  }
}

// Puts spaces over each separator that's escaped, as in 4031%207729.
fn with_plain_gaps(chars: [Char]) -> List<Char> {
  claim result.size == chars.size
  claim every at, c in chars { result[at] == c or result[at] == ' ' }

  var plain = chars.list()
  for at in 0..chars.size {
    if escape_at(chars[at..]) is some((c, size)) and is_separator(c) {
      for covered in at..at + size { plain[covered] = ' ' }
    }
  }

  plain
}

fn mask_as_written(chars: [Char]) -> List<Char> {
  claim hides_each_account(result, chars)
  claim has_no_account(result)

  // Only digits are hidden, and a shorter number is left alone.
  claim every at, c in chars { result[at] == c or (is_digit(c) and result[at] == bullet) }
  claim every at, c in chars { result[at] == c or is_in_account(chars, at) }

  var masked = chars.list(), start = 0
  while start < chars.size {
    invariant every at, c in chars { masked[at] == c or is_in_account(chars, at) }
    invariant start == 0 or start > chars.size or not is_in_number(chars[start - 1])
    invariant every to in 0..start {
      every from in 0..to {
        if is_account(chars, from, to) {
          every at in from..to { not is_digit(masked[at]) }
        }
      }
    }

    end = end_of_number(chars, start)
    prove every to in start..=end {
      every from in 0..to {
        if is_account(chars, from, to) { from >= start and chars[start..end].count(is_digit) >= 8 }
      }
    }

    if chars[start..end].count(is_digit) >= account_digits {
      prove is_account(chars, start, end)
      hide_digits(edit masked, start, end)
    }

    start = end + 1
  }

  proof no_account_is_left(masked, chars)
  masked
}

fn hide_digits(edit chars: List<Char>, start: Int, end: Int) {
  require 0 <= start <= end <= chars.size
  claim chars.size == old chars.size
  claim every at, c in old chars {
    chars[at] == if start <= at < end and is_digit(c) { bullet } else { c }
  }

  for at in start..end {
    if is_digit(chars[at]) { chars[at] = bullet }
  }
}

fn end_of_number(chars: [Char], start: Int) -> Int {
  require 0 <= start <= chars.size
  claim start <= result <= chars.size
  claim every at in start..result { is_in_number(chars[at]) }
  claim result == chars.size or not is_in_number(chars[result])

  var end = start
  while end < chars.size and is_in_number(chars[end]) { end += 1 }

  end
}
