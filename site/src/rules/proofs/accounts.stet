part of accounts

// An account number in the result would have no bullets, so it was there before.
proof fn no_account_is_left(masked: [Char], chars: [Char]) {
  require hides_each_account(masked, chars)
  require every at, c in chars { masked[at] == c or masked[at] == bullet }
  claim has_no_account(masked)

  prove every to in 0..=chars.size {
    every from in 0..to {
      if is_account(masked, from, to) {
        masked[from..to] == chars[from..to] and is_account(chars, from, to)
      }
    }
  }
}

// Masked text can be copied in after a marker, since no number runs across one.
proof fn copying_is_safe(kept: [Char], chars: [Char], from: Int, to: Int) {
  require 0 <= from <= to <= chars.size and has_no_account(chars)
  require has_no_account(kept) and (kept.is_empty() or not is_in_number(kept[kept.size - 1]))
  require is_subsequence(kept.filter(is_digit), chars[..from].filter(is_digit))
  claim has_no_account(kept + chars[from..to])
  claim is_subsequence((kept + chars[from..to]).filter(is_digit), chars[..to].filter(is_digit))

  (joined, shift) = (kept + chars[from..to], from - kept.size)
  prove every end in 0..=joined.size {
    every start in 0..end {
      if is_account(joined, start, end) {
        if end <= kept.size {
          joined[start..end] == kept[start..end] and is_account(kept, start, end)
        } else {
          start >= kept.size
            and joined[start..end] == chars[start + shift..end + shift]
            and is_account(chars, start + shift, end + shift)
        }
      }
    }
  }

  both_can_grow(
    kept.filter(is_digit),
    chars[..from].filter(is_digit),
    chars[from..to].filter(is_digit),
  )
}

proof fn marking_is_safe(kept: [Char], chars: [Char], from: Int, to: Int, marker: [Char]) {
  require 0 <= from <= to <= chars.size and every c in marker { not is_in_number(c) }
  require has_no_account(kept)
  require is_subsequence(kept.filter(is_digit), chars[..from].filter(is_digit))
  claim has_no_account(kept + marker)
  claim is_subsequence((kept + marker).filter(is_digit), chars[..to].filter(is_digit))

  joined = kept + marker
  prove every end in 0..=joined.size {
    every start in 0..end {
      if is_account(joined, start, end) {
        is_in_number(joined[end - 1])
          and end <= kept.size
          and joined[start..end] == kept[start..end]
          and is_account(kept, start, end)
      }
    }
  }

  the_longer_can_grow(
    kept.filter(is_digit),
    chars[..from].filter(is_digit),
    chars[from..to].filter(is_digit),
  )
}

proof fn both_can_grow(shorter: [Char], longer: [Char], more: [Char]) {
  require is_subsequence(shorter, longer)
  claim is_subsequence(shorter + more, longer + more)

  if more.size > 0 { both_can_grow(shorter, longer, more[..more.size - 1]) }
}

proof fn the_longer_can_grow(shorter: [Char], longer: [Char], more: [Char]) {
  require is_subsequence(shorter, longer)
  claim is_subsequence(shorter, longer + more)

  if more.size > 0 { the_longer_can_grow(shorter, longer, more[..more.size - 1]) }
}

proof fn a_part_has_no_account(chars: [Char], from: Int, to: Int) {
  require 0 <= from <= to <= chars.size and has_no_account(chars)
  claim has_no_account(chars[from..to])

  kept = chars[from..to]
  prove every end in 0..=kept.size {
    every start in 0..end {
      if is_account(kept, start, end) {
        kept[start..end] == chars[start + from..end + from]
          and is_account(chars, start + from, end + from)
      }
    }
  }
}

proof fn a_part_is_safe(chars: [Char], from: Int, to: Int, safe: [Char]) {
  require 0 <= from <= to <= chars.size and is_subsequence(chars.filter(is_digit), safe)
  claim is_subsequence(chars[from..to].filter(is_digit), safe)

  (before, kept) = (chars[..from].filter(is_digit), chars[from..to].filter(is_digit))
  digits = chars.filter(is_digit)
  the_shorter_can_shrink(digits, safe, before.size, before.size + kept.size)
}

proof fn the_shorter_can_shrink(shorter: [Char], longer: [Char], from: Int, to: Int) {
  require 0 <= from <= to <= shorter.size and is_subsequence(shorter, longer)
  decreases longer.size
  claim is_subsequence(shorter[from..to], longer)

  if from < to and longer.size > 0 {
    earlier = longer[..longer.size - 1]
    if is_subsequence(shorter, earlier) {
      the_shorter_can_shrink(shorter, earlier, from, to)
    } else {
      the_shorter_can_shrink(shorter[..shorter.size - 1], earlier, from, min(to, shorter.size - 1))
    }
  }
}
