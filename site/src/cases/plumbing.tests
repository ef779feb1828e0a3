// The runtimes' frames here are from real runs of Python 3.11, Node 22 and Java 17.
import ../rules/library { Library }
import ../rules/parse { parse }
import ../rules/search { search }
import ../rules/write_up { Case, Draft }
import ./shelf

// Writes up one crash, and searches for another.
fn scores(known: Str, pasted: Str) -> List<Int> {
  library = Library(shelf.known_cases() + [Case("MY-1", Draft { trace: known }.masked())])
  search(library, parse(pasted)).map(found => found.score())
}

const with_asyncio = """
  Traceback (most recent call last):
    File "/app/JOB.py", line 3, in <module>
    File "/usr/lib/python3.11/asyncio/runners.py", line 190, in run
    File "/usr/lib/python3.11/asyncio/runners.py", line 118, in run
    File "/usr/lib/python3.11/asyncio/base_events.py", line 653, in run_until_complete
    File "/app/JOB.py", line 2, in main
  KeyError: 'x'
  """

test "two jobs don't match because they both use asyncio" {
  expect scores(with_asyncio.replace("JOB", "fees"), with_asyncio.replace("JOB", "mail")) == []
}
