// A write-up that's kept to be finished later. It's no part of the notebook or the library.
import json { Json }
import ./accounts { Masked, only_has_safe_digits }
import ./excerpt { Excerpt, excerpt_of }
import ./log_text { unwrap, without_colors }
import ./parse { parse }
import ./write_up { Draft, WriteUp }

// The write-up that's being edited, as it was when the edit began.
pub data Original is Json { number: Int, write_up: WriteUp }

pub data Unfinished is Json { contents: WriteUp, original: Original? }

// `searched` is the text that the form was given from the search box.
pub fn Unfinished.new(draft: Draft, original: Original?, searched: Str = "") -> Unfinished {
  // Each field is masked whole, and isn't trimmed or changed in any other way.
  spec kept = result.contents
  claim kept.title == Masked(draft.title) and kept.tool == Masked(draft.tool)
  claim kept.why == Masked(draft.why) and kept.fix == Masked(draft.fix)
  claim kept.snippet == Masked(draft.snippet) and result.original == original
  claim kept.versions.size == draft.versions.size
  claim every at, version in draft.versions { kept.versions[at] == Masked(version) }
  claim only_has_safe_digits(kept.trace, unwrap(draft.trace).text)
    or kept.trace == Masked(without_colors(draft.trace))

  // A note loses nothing but its numbers and colors, and any other text is cut as "Save" cuts it.
  claim if is_own_note(draft.trace, searched) {
    kept.trace == Masked(without_colors(draft.trace))
  } else {
    kept.trace == excerpt_of(draft.trace).trace
  }

  excerpt = excerpt_of(draft.trace)
  is_whole = is_note(draft.trace, excerpt, searched)
  contents = WriteUp {
    title: Masked(draft.title),
    tool: Masked(draft.tool),
    versions: draft.versions.map(version => Masked(version)),
    why: Masked(draft.why),
    fix: Masked(draft.fix),
    snippet: Masked(draft.snippet),
    trace: if is_whole { Masked(without_colors(draft.trace)) } else { excerpt.trace },
  }

  Unfinished { contents, original }
}

spec fn is_own_note(text: Str, searched: Str) -> Bool {
  not text.is_blank()
    and (every cause in parse(text).causes { cause.frames.is_empty() })
    and every line in text.lines() { line.is_blank() or not searched.lines().has(line) }
}

// Text with no calls would be cut down to one line at most, so it's kept whole. But nothing of a
// search is stored except its trace.
pub fn is_note(text: Str, found: Excerpt, searched: Str) -> Bool {
  if text.is_blank() or found.has_calls { return false }
  searched_lines = Set.of(searched.lines())
  text.lines().all(line => line.is_blank() or not searched_lines.has(line))
}

pub fn Unfinished.title(self) -> Str {
  if @contents.title.text.is_blank() { "Untitled" } else { @contents.title.text.trim() }
}
