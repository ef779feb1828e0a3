// A write-up of a known error, as it's typed and as it's kept.
import json { Json }
import ./accounts { Masked, only_has_safe_digits }
import ./chain { Chain, chain_of }
import ./excerpt { excerpt_of }
import ./log_text { unwrap }
import ./parse { parse }
import ./trace { Trace }

// What someone has typed. It may have account numbers in it, so it has no format to be saved in.
// `snippet` is a command or a setting that goes with the fix.
pub data Draft {
  title: Text = "",
  tool: Text = "",
  versions: List<Text> = [],
  why: Text = "",
  fix: Text = "",
  snippet: Text = "",
  trace: Text = "",
}

pub data WriteUp is Json {
  title: Masked,
  tool: Masked,
  versions: List<Masked>,
  why: Masked,
  fix: Masked,
  snippet: Masked,
  trace: Masked,
}

pub fn Draft.is_blank(self) -> Bool {
  @title.is_blank()
    and @tool.is_blank()
    and @versions.is_empty()
    and @why.is_blank()
    and @fix.is_blank()
    and @snippet.is_blank()
    and @trace.is_blank()
}

pub fn Draft.masked(self) -> WriteUp {
  // Each field is masked whole, so nothing can cut an account number short of eight digits first.
  claim result.title == Masked(@title.trim()) and result.tool == Masked(@tool.trim())
  claim result.why == Masked(@why.trim()) and result.fix == Masked(@fix.trim())
  claim result.snippet == Masked(@snippet.trim_end())
  claim result.versions.size == @versions.size
  claim every at, version in @versions { result.versions[at] == Masked(version.trim()) }
  claim only_has_safe_digits(result.trace, unwrap(@trace).text)

  WriteUp {
    title: Masked(@title.trim()),
    tool: Masked(@tool.trim()),
    versions: @versions.map(version => Masked(version.trim())),
    why: Masked(@why.trim()),
    fix: Masked(@fix.trim()),
    snippet: Masked(@snippet.trim_end()),
    trace: excerpt_of(@trace).trace,
  }
}

pub fn WriteUp.draft(self) -> Draft {
  Draft {
    title: @title.text,
    tool: @tool.text,
    versions: @versions.map(version => copy version.text),
    why: @why.text,
    fix: @fix.text,
    snippet: @snippet.text,
    trace: @trace.text,
  }
}

// A write-up whose trace has been read, ready to be searched. A built-in one came with the page.
pub data Case {
  key id: Text,
  write_up: WriteUp,
  trace: Trace,
  chain: Chain,
  is_built_in: Bool = false,
}

pub fn Case.new(id: Str, write_up: WriteUp) -> Case {
  // A case is found by its own saved trace, read as a pasted one is.
  claim result.write_up == write_up and result.trace == parse(write_up.trace.text)
  claim result.chain == chain_of(result.trace)

  trace = parse(write_up.trace.text)
  Case { id, write_up, chain: chain_of(trace), trace }
}

pub fn Case.title(self) -> Str { @write_up.title.text }
pub fn Case.tool(self) -> Str { @write_up.tool.text }
pub fn Case.versions(self) -> List<Text> { @write_up.versions.map(version => copy version.text) }
pub fn Case.has(self, call: Text) -> Bool { @chain.calls.has(call) }
