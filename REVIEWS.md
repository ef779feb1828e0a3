# Reviews

## 9 Jan 2027, of faf9186

I built the page and drove it in Chromium. I tried:
- 48 traces from real runs of Java 17, Python 3.11 and Node 22, each alone and twice in a log. There was no .NET to run.
- Five of the examples with other line numbers, with timestamps, with CRLF and inside JSON, and the overflow at another depth. No score changed, and noise alone matched nothing.
- "Finish later" with notes, logs and a half-typed version, after a reload, in two tabs, with a double click and repeated Escape, and at 390 pixels. With the browser's storage really full, neither tab erased the other's work, and the bar stayed.
- Account numbers with escapes, colors and Arabic digits, importing a file twice, and Delete and Undo.
- Eight pastes of up to 2 MB. The slowest, one trace of 40,000 different calls, took 8 seconds to search.

### Bugs, worst first

**1. A crash vanishes from a log, with no warning, if its error's line has one of several ordinary forms.** Paste this. The second trace is an XML error, in the form that Java prints it.

    com.marlow.keystone.LockException: Locked
        at com.marlow.keystone.lock.LockTable.waitForLock(LockTable.java:120)
        at com.marlow.keystone.lock.SchemaLock.acquire(SchemaLock.java:33)
        at com.marlow.keystone.run.Migrator.apply(Migrator.java:51)
    INFO user=a.okafor signed in
    org.xml.sax.SAXParseException; lineNumber: 1; columnNumber: 9; Premature end of file.
        at com.marlow.feeds.Rates.parse(Rates.java:19)
        at com.marlow.feeds.Loader.load(Loader.java:27)

- Right: two crashes, and the first scores 100, as it does alone. README.md says that every trace in a log "is in exactly one crash, and gets what it would get alone", and that only one is saved. Its limit on frames with no error's line doesn't apply, since these have one.
- Seen: no list, and one LockException of five frames that scores 78. Saving it stores both traces and the line about a.okafor.
- It can give the wrong fix. Write up the last three lines, and paste the ticket's PUSH followed by them. The page shows only a SocketTimeoutException, and offers the XML error's fix for it at 60.
- Alone, the XML trace is an "Unnamed error", and it's saved without its error's line. After "Caused by: ", its name is shown as `SAXParseException;` and its message as `1; columnNumber: 9; …`.
- The same merging happens to a Node error whose name doesn't end in a word such as Error. These lines give one TypeError of three frames, but two crashes if the name is `AccessDeniedError`:

      TypeError: x is not a function
          at post (/app/ledger.js:4:2)
      INFO user=a.okafor
      AccessDenied: Access Denied
          at putReport (/app/s3.js:12:9)
          at upload (/app/job.js:30:3)

  So it does with `error: …`, with real Node's `Rejected [Error]: no funds`, and with real Java's `J$Rejected: no funds`, from a class that has no package.

**2. "Finish later" throws away most of a note that has no trace in it.** Choose "New write-up", and type this in "Trace". Choose "Finish later", and then "Continue".

    Get the trace from Ann tomorrow.
    It starts somewhere in Marlow.Metrics
    The log is on batch-7.

- Right: all three lines. The ticket wants each field "as it was left", and README.md says that text with "no error and no calls, such as a note, is kept whole".
- Seen: only the second line comes back, and the others are gone for good. The form had only said, in small print, "Some of the log was left out. Only its first trace is saved."
- The same happens if the second line is `She says it's a SocketTimeoutException`. With a full stop after that, all three lines are kept.

**3. Java's mark for a circular cause is taken for the root error.** Paste the first four lines of bug 1, and then these, in the form that Java prints when an error's causes lead back to it:

    Caused by: java.lang.Exception: a
        ... 2 more
    Caused by: [CIRCULAR REFERENCE: com.marlow.keystone.LockException: Locked]

- Right: the root cause is one of the two errors that are named, since the last line only points back to the first.
- Seen: three causes, whose root is an error called `[CIRCULAR`. The lock's write-up scores 75, as for a different kind of error.

### For the owner to decide

I saw each of these. All but the last two are named in README.md.

"Finish later":
- **Should typing be lost with a search's text?** Search for `ORA-00060: deadlock detected`, choose "New write-up", and add the line `Ask Ann for the rest.` to "Trace". After "Finish later", the field comes back empty. If nothing else was typed, a wholly empty write-up is kept, and it can replace a real one after the usual question.
- **Should "Trace" come back cut?** A second trace, or a reminder typed above or below the first, is lost. Times and addresses come back as `<time>` and `<address>`, though someone may need them to find the log again.
- **Should a log with no trace be stored whole?** Pasted into the form, `INFO login user=a.okafor password=hunter2` is kept. This is README.md's open question.
- **Should a damaged one be replaced without a word?** With its stored text cut short, there's no bar and no warning, and the next "Finish later" overwrites it.

Masking and saving:
- `40,317,729` and `4031772` are stored unmasked, while a fix's `2027-01-08` is lost to masking.
- A log's line between an error and a later stray frame is part of the trace to be saved, even one with a password.

Ranking:
- Two unrelated Python programs that share only `main.py`'s `<module>` and `main`, and a KeyError, are a likely match at 53.
- A Python trace that ends in `ftplib.error_perm` takes the name of the Java error after it, which then has none.

Not in README.md:
- `4031&#160;7729` is stored unmasked, though `&nbsp;` is the same space. So is a number with a terminal's color code inside it, in a field other than "Trace".
- Continuing one unfinished write-up in two tabs, and saving both, adds it twice, as MY-1 and MY-2.
