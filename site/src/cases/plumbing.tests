// The runtimes' frames here are from real runs of Python 3.11, Node 22 and Java 17.
import ../helpers/answers { library_with, ranking }
import ../helpers/printing { java_frame, path_in, python_frame }
import ../rules/parse { parse }

const with_asyncio = """
  Traceback (most recent call last):
    File "/app/JOB.py", line 3, in <module>
    File "/usr/lib/python3.11/asyncio/runners.py", line 190, in run
    File "/usr/lib/python3.11/asyncio/runners.py", line 118, in run
    File "/usr/lib/python3.11/asyncio/base_events.py", line 653, in run_until_complete
    File "/app/JOB.py", line 2, in main
  KeyError: 'x'
  """

test "two jobs don't match because they both use asyncio" {
  library = library_with([with_asyncio.replace("JOB", "fees")])
  expect ranking(library, with_asyncio.replace("JOB", "mail")) == []
}

// What was between a program's own calls, when it used each runtime's tasks, pools, events and
// loops.
const python_calls = """
  asyncio/runners:run asyncio/base_events:run_until_complete asyncio/tasks:wait_for
  asyncio/taskgroups:__aexit__ asyncio/threads:to_thread concurrent/futures/thread:run
  concurrent/futures/process:_process_worker concurrent/futures/_base:result
  multiprocessing/pool:worker multiprocessing/process:_bootstrap threading:_bootstrap_inner
  functools:wrapper contextlib:inner unittest/case:_callTestMethod
  """

const java_calls = """
  util.ArrayList.forEach lang.Iterable.forEach util.HashMap.forEach util.Optional.map
  util.ArrayList$ArrayListSpliterator.forEachRemaining util.stream.AbstractPipeline.copyInto
  util.Collections$UnmodifiableCollection.forEach lang.invoke.MethodHandle.invokeWithArguments
  security.AccessController.doPrivileged util.TimerThread.mainLoop
  """

const node_calls = """
  Server.emit (node:events:519:28)
  parserOnIncoming (node:_http_server:1186:12)
  AsyncResource.runInAsyncScope (node:async_hooks:214:14)
  Domain.run (node:domain:389:15)
  TracingChannel.traceSync (node:diagnostics_channel:328:14)
  listOnTimeout (node:internal/timers:585:17)
  Generator.next (<anonymous>)
  Map.forEach (<anonymous>)
  Set.forEach (<anonymous>)
  """

// A call is written as "file:function".
fn frame_in(folder: Str, call: Str) -> Text {
  (file, name) = call.cut(':')
  python_frame(path_in(folder, "/{file}"), name else "")
}

test "a call by which a runtime reaches a program's code is never a match, wherever it's installed" {
  folder = each("/usr/lib/python3.11", "/opt/conda/lib64/python3.13t", `C:\Python311\Lib`)
  frames = python_calls.words().list().map(call => frame_in(folder, call))
    + java_calls.words().list().map(call => java_frame("java.base/java.{call}"))
    + node_calls.lines().map(call => "    at {call}")
  for frame in frames {
    expect parse(frame).language is not none
    expect (frame, ranking(library_with([frame]), frame)) == (frame, [])
  }
}

test "a call that only looks like one of those still counts" {
  frame = each(
    python_frame("/usr/lib/python3.11/site-packages/redis/asyncio/connection", "connect"),
    "\tat com.marlow.Accounts.forEach(Accounts.java:7)",
    "    at render (/app/Map.js:7:1)",
  )
  expect ranking(library_with([frame]), frame) == ["MY-1 100"]
}
