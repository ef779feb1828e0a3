# Reviews

## 9 Jan 2027, a second review, of eac63eb

I built the page, drove it in Chromium, and looked where the review below didn't. I tried:
- A trace in each language under 29 prefixes and timestamps, alone and in one log. Also Docker's, pino's and Lambda's records, and 12 ordinary log lines that have the word "at".
- Real Java and Python overflows that are caught and wrapped, at several depths, and real Node errors with odd causes.
- Log files with a byte order mark, NULs, other line endings and other encodings.
- The Library's search, bad links, Back with the form open, odd versions and tools, and copying account numbers.
- Export, edit and import, Delete with a double click and with Enter held down, and a damaged store of write-ups. No saved write-up was erased, and each damaged text was kept as a backup.

Nothing broke a proved claim. The records, Node 14's frames and .NET's trace were written by hand.

### Bugs, worst first

PUSH is the ticket's three lines. LOCK is these four, which find KE-202 at 100:

    com.marlow.keystone.LockException: Locked
        at com.marlow.keystone.lock.LockTable.waitForLock(LockTable.java:120)
        at com.marlow.keystone.lock.SchemaLock.acquire(SchemaLock.java:33)
        at com.marlow.keystone.run.Migrator.apply(Migrator.java:51)

**1. A timestamp with the word "at" hides a trace, or changes its ranking.** Put `January 8, 2027 at 2:14:07 AM UTC` and a space before each line of LOCK. That's Java's long format for a date, and Node's is `8 January 2027 at 02:14:07`.

- Right: KE-202 at 100, as it is without the "at". SPEC.md says that traces that differ only in timestamps get the same ranking.
- Seen: "There are no calls in that", and the same for a .NET trace. If a Python trace follows LOCK, only that one is shown, with no warning.
- The error and first three frames of KE-402, which is Node's, go from 100 to "Nobody has written this one up". Its calls get names such as `http.<time> at checkStatus`.

**2. An overflow's score changes with its depth, if the recursion catches and wraps it.** Save this as funds.py. Run it with 0 and write up its trace. Then run it with 1, and search for that trace.

    import sys
    def name(n): return label(n)
    def label(n): return str(n)
    def expand(n): name(n); return holdings(n)
    def holdings(n):
        try: return expand(n + 1)
        except RecursionError as e: raise ValueError("loop") from e
    def start(n): return start(n - 1) if n else expand(0)
    start(int(sys.argv[1]))

- Right: 100, as it is without the `try`. SPEC.md says that depth doesn't change a ranking, and README.md that an overflow leaves out the calls under its loop. Its limit on calls that a runtime leaves out doesn't apply, since Python accounts for every frame.
- Seen, with Python 3.11: 83. The runs with 0, 1, 2 and 3 score 100, 83, 100 and 83, and are two crashes in one log.
- A Java recursion that calls `String.format`, and wraps its StackOverflowError in the same way, scored 100 at three depths and 33 at five others.

**3. A log's crashes run together, with no warning, if its prefix touches the error's name or it has a record for each line.** Take PUSH, the line `INFO user=a.okafor` and LOCK. Put `app.log:` before each line, as grep does.

- Right: two crashes, with KE-202 at 100, as it is with a space after the colon. README.md allows "a log's prefix on each line".
- Seen: one "Unnamed error" of five frames, with KE-202 at 60. The prefixes `ERROR:stderr:` and `##[error]` also lose the error's name, in all four languages.
- The same happens if each line is in a record of Docker's, as in `{"log":"INFO user=a.okafor\n","stream":"stderr","time":"2027-01-08T02:14:07Z"}`. "As it will be saved" then has both traces' frames and the whole record about a.okafor, but not PUSH's error. README.md's limit on records of one frame is for frames with no error's line, and these have one.
- In such a record, `Caused by: com.marlow.keystone.LockException` gives a root error called `LockException\n","stream"`.

This looks like bug 1 of the review below, but these errors' lines are ones that the page reads when they're alone.

**4. An ordinary line of a log is taken for a crash, and can be saved in place of the real one.** Put this line before LOCK:

    INFO Connected to Oracle at db.marlow.com:1521:LEDGER

- Right: one trace. The line has no error and no call.
- Seen: "2 crashes in 2 traces", of which one is an "Unnamed error" in `marlow.<anonymous>`.
- Paste those five lines into the form and save. The write-up's trace is that line alone, though the form does show this. PUSH with the same line before it then opens on that write-up, at 100.
- After LOCK, the line becomes its fourth frame. KE-202 falls to 86, and the log's lines in between are part of what would be saved.
- These make a crash or a frame too: `WARN Deprecated key at application.yml:12:5`, `INFO Found broker at kafka.marlow.com(10.1.2.3:9092)` and `INFO Resuming at row 12 (index 11)`.

**5. Two unrelated crashes of Node 14 are a strong match.** Write this up. Then search for it with `mail` in place of both `fees`, and another message.

    TypeError: a
        at fees (/app/fees.js:3:9)
        at Module._compile (internal/modules/cjs/loader.js:1085:14)
        at Object.Module._extensions..js (internal/modules/cjs/loader.js:1114:10)
        at Module.load (internal/modules/cjs/loader.js:950:32)
        at Function.Module._load (internal/modules/cjs/loader.js:790:12)
        at Function.executeUserEntryPoint [as runMain] (internal/modules/run_main.js:75:12)
        at internal/main/run_main_module.js:17:47

- Right: no match, as it is with a later Node's `node:internal/`. They share only the runtime's plumbing, which README.md calls noise, and it names no oldest Node.
- Seen: a match at 70, with all seven calls telling.

**6. A Node error with no cause gets a root error called `undefined`.** Node 22 prints `[cause]: undefined` when an error's class passes on a cause that it wasn't given.

    HttpError: 401 Unauthorized
        at checkStatus (/app/node_modules/tellerkit/http.js:19:11)
        at async Mirror.fetchManifest (/app/node_modules/tellerkit/mirror.js:66:5)
        at async Widgets.install (/app/node_modules/tellerkit/widgets.js:27:18) {
      [cause]: undefined
    }

- Right: one cause, and KE-402 at 100, as it is without the braces.
- Seen: two causes, and 75. Other real runs gave root errors called `null`, `{` and, for a failed `fs.readFile`, `[Error`.

**7. A Python crash is dropped from a log that has no blank lines, if its first cause was never raised.** Put these lines straight after another Python trace:

    urllib3.exceptions.ResponseError: too many 503 error responses
    The above exception was the direct cause of the following exception:
    Traceback (most recent call last):
      File "/a/feed.py", line 3, in fetch
    urllib3.exceptions.MaxRetryError: x

- Right: two crashes, as there are with a blank line on each side of the second line. Alone, these five lines are read correctly.
- Seen: no list, and only the first trace. The page does say that there's another that wasn't read.

### For the owner to decide

I saw each of these. The first follows from README.md's rule for noise, and it names none of the others.

- **Should saving one write-up hide four others?** Write up PUSH four times for a new tool, once for each of four versions, and it finds all four. Save an unrelated fifth for that tool. PUSH is now "all noise", and the form won't save an edit to MY-1. Nothing warns of this.
- **Should a log that isn't UTF-8 be read?** One `£` in Latin-1 gets the whole file refused, and so does UTF-16. The page says so.
- **Should Enter add the version that was typed?** For Keystone, typing `2.1` and pressing Enter adds 2.10.
- **Should an import know a write-up that's been edited?** Export, correct a fix, and import that file. The old fix comes back as another write-up, with the same title.
- **Should the warning about unreadable write-ups stay?** It goes once a new one is saved, though the old ones are still missing.
- **Should these forms be read?** rsyslog's `#011` for a tab gives "There are no calls in that". Pino's `caused by:` makes an error and its cause two crashes. Lambda's list of lines under `"stack"` loses the error's name.

## 9 Jan 2027, of faf9186

I built the page and drove it in Chromium. I tried:
- 48 traces from real runs of Java 17, Python 3.11 and Node 22, each alone and twice in a log. There was no .NET to run.
- Five of the examples with other line numbers, with timestamps, with CRLF and inside JSON, and the overflow at another depth. No score changed, and noise alone matched nothing.
- "Finish later" with notes, logs and a half-typed version, after a reload, in two tabs, with a double click and repeated Escape, and at 390 pixels. With the browser's storage really full, neither tab erased the other's work, and the bar stayed.
- Account numbers with escapes, colors and Arabic digits, importing a file twice, and Delete and Undo.
- Eight pastes of up to 2 MB. The slowest, one trace of 40,000 different calls, took 8 seconds to search.

### Bugs, worst first

**1. A crash vanishes from a log, with no warning, if its error's line has one of several ordinary forms.** Paste this. The second trace is an XML error, in the form that Java prints it.

    com.marlow.keystone.LockException: Locked
        at com.marlow.keystone.lock.LockTable.waitForLock(LockTable.java:120)
        at com.marlow.keystone.lock.SchemaLock.acquire(SchemaLock.java:33)
        at com.marlow.keystone.run.Migrator.apply(Migrator.java:51)
    INFO user=a.okafor signed in
    org.xml.sax.SAXParseException; lineNumber: 1; columnNumber: 9; Premature end of file.
        at com.marlow.feeds.Rates.parse(Rates.java:19)
        at com.marlow.feeds.Loader.load(Loader.java:27)

- Right: two crashes, and the first scores 100, as it does alone. README.md says that every trace in a log "is in exactly one crash, and gets what it would get alone", and that only one is saved. Its limit on frames with no error's line doesn't apply, since these have one.
- Seen: no list, and one LockException of five frames that scores 78. Saving it stores both traces and the line about a.okafor.
- It can give the wrong fix. Write up the last three lines, and paste the ticket's PUSH followed by them. The page shows only a SocketTimeoutException, and offers the XML error's fix for it at 60.
- Alone, the XML trace is an "Unnamed error", and it's saved without its error's line. After "Caused by: ", its name is shown as `SAXParseException;` and its message as `1; columnNumber: 9; …`.
- The same merging happens to a Node error whose name doesn't end in a word such as Error. These lines give one TypeError of three frames, but two crashes if the name is `AccessDeniedError`:

      TypeError: x is not a function
          at post (/app/ledger.js:4:2)
      INFO user=a.okafor
      AccessDenied: Access Denied
          at putReport (/app/s3.js:12:9)
          at upload (/app/job.js:30:3)

  So it does with `error: …`, with real Node's `Rejected [Error]: no funds`, and with real Java's `J$Rejected: no funds`, from a class that has no package.

**2. "Finish later" throws away most of a note that has no trace in it.** Choose "New write-up", and type this in "Trace". Choose "Finish later", and then "Continue".

    Get the trace from Ann tomorrow.
    It starts somewhere in Marlow.Metrics
    The log is on batch-7.

- Right: all three lines. The ticket wants each field "as it was left", and README.md says that text with "no error and no calls, such as a note, is kept whole".
- Seen: only the second line comes back, and the others are gone for good. The form had only said, in small print, "Some of the log was left out. Only its first trace is saved."
- The same happens if the second line is `She says it's a SocketTimeoutException`. With a full stop after that, all three lines are kept.

**3. Java's mark for a circular cause is taken for the root error.** Paste the first four lines of bug 1, and then these, in the form that Java prints when an error's causes lead back to it:

    Caused by: java.lang.Exception: a
        ... 2 more
    Caused by: [CIRCULAR REFERENCE: com.marlow.keystone.LockException: Locked]

- Right: the root cause is one of the two errors that are named, since the last line only points back to the first.
- Seen: three causes, whose root is an error called `[CIRCULAR`. The lock's write-up scores 75, as for a different kind of error.

### For the owner to decide

I saw each of these. All but the last two are named in README.md.

"Finish later":
- **Should typing be lost with a search's text?** Search for `ORA-00060: deadlock detected`, choose "New write-up", and add the line `Ask Ann for the rest.` to "Trace". After "Finish later", the field comes back empty. If nothing else was typed, a wholly empty write-up is kept, and it can replace a real one after the usual question.
- **Should "Trace" come back cut?** A second trace, or a reminder typed above or below the first, is lost. Times and addresses come back as `<time>` and `<address>`, though someone may need them to find the log again.
- **Should a log with no trace be stored whole?** Pasted into the form, `INFO login user=a.okafor password=hunter2` is kept. This is README.md's open question.
- **Should a damaged one be replaced without a word?** With its stored text cut short, there's no bar and no warning, and the next "Finish later" overwrites it.

Masking and saving:
- `40,317,729` and `4031772` are stored unmasked, while a fix's `2027-01-08` is lost to masking.
- A log's line between an error and a later stray frame is part of the trace to be saved, even one with a password.

Ranking:
- Two unrelated Python programs that share only `main.py`'s `<module>` and `main`, and a KeyError, are a likely match at 53.
- A Python trace that ends in `ftplib.error_perm` takes the name of the Java error after it, which then has none.

Not in README.md:
- `4031&#160;7729` is stored unmasked, though `&nbsp;` is the same space. So is a number with a terminal's color code inside it, in a field other than "Trace".
- Continuing one unfinished write-up in two tabs, and saving both, adds it twice, as MY-1 and MY-2.
