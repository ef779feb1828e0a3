// What stops a write-up from being saved.
import ./accounts { Masked }
import ./chain { chain_of }
import ./library { Library }
import ./parse { parse }
import ./write_up { WriteUp }

pub table Problem | advice: Str {
  no_title        | "Give it a title."
  no_tool         | "Name the tool."
  no_version      | "Add a version that it happens in."
  no_fix          | "Say how to fix it."
  no_calls        | "Paste a stack trace that has calls in it."
  only_noise      | "Every call in this trace is noise, so no search could find it."
}

pub fn problems_with(write_up: WriteUp, library: Library) -> List<Problem> {
  field_problems(write_up) + trace_problems(write_up.trace, library)
}

pub fn field_problems(write_up: WriteUp) -> List<Problem> {
  Problem.all.filter(problem => match problem {
    :no_title => write_up.title.text.is_blank()
    :no_tool => write_up.tool.text.is_blank()
    :no_version => write_up.versions.is_empty() or write_up.versions.any(it => it.text.is_blank())
    :no_fix => write_up.fix.text.is_blank()
    :no_calls | :only_noise => false
  })
}

pub fn trace_problems(trace: Masked, library: Library) -> List<Problem> {
  calls = chain_of(parse(trace.text)).calls
  if calls.is_empty() { return [:no_calls] }
  if library.weigh(calls).sum() == 0 { [:only_noise] } else { [] }
}
