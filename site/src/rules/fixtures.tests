// Small libraries for tests, in which each letter is a call, and the first is the one that failed.
import ./chain { Chain }
import ./library { Library }
import ./trace { Trace }
import ./write_up { Case, Draft }

pub fn calls(letters: Str) -> List<Text> { letters.char_list().map(letter => "{letter}") }

pub fn chain(letters: Str, failure: Str = "Error") -> Chain {
  Chain { failure, calls: calls(letters) }
}

pub fn case(letters: Str, tool: Str = "", versions: List<Text> = []) -> Case {
  write_up = Draft { tool: if tool.is_empty() { letters } else { tool }, versions }.masked()
  Case { id: letters, write_up, trace: Trace {}, chain: chain(letters) }
}

// Each word is a case, with a tool of its own.
pub fn library_of(words: Str) -> Library { Library(words.words().list().map(word => case(word))) }
