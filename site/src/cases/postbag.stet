// Made-up write-ups for Postbag, which renders and sends statements in .NET.
import ../rules/write_up { Draft }

const tool = "Postbag"

pub const worker = """
    at System.Runtime.CompilerServices.TaskAwaiter.ThrowForNonSuccess(Task task)
    at Marlow.Postbag.Worker.ProcessAsync(Batch batch) in /src/Worker.cs:line 83
    at Marlow.Postbag.Program.Main(String[] args) in /src/Program.cs:line 21
  """

pub const drafts: List<Draft> = [
  Draft {
    title: "The statement font is missing from the slim image",
    tool,
    versions: ["3.0", "3.1"],
    why: "Version 3 moved to a base image that has no fonts, so layout fails at the first line of text.",
    fix: "Build on the image that has the bank's fonts.",
    snippet: "FROM marlow/postbag:3-fonts",
    trace: """
      Marlow.Postbag.RenderException: No statement for 6016 1331 9268 19
       ---> System.IO.FileNotFoundException: Could not find the font 'Marlow Sans'
        at Marlow.Postbag.Pdf.FontStore.Resolve(String family) in /src/FontStore.cs:line 47
        at Marlow.Postbag.Pdf.TextBlock.Measure(Double width) in /src/TextBlock.cs:line 30
        at Marlow.Postbag.Pdf.Layout.Arrange(Box box) in /src/Layout.cs:line 112
        --- End of inner exception stack trace ---
        at Marlow.Postbag.Renderer.Render(Statement statement) in /src/Renderer.cs:line 64
      {worker}
      """,
  },
  Draft {
    title: "A long payment reference never fits on a page",
    tool,
    versions: ["2.7", "3.0"],
    why: "A reference with no spaces is wider than its column, so the row is moved to a new page again and again.",
    fix: "Let that column break in the middle of a word.",
    snippet: `<Column Field="Reference" Wrap="Anywhere" />`,
    trace: """
      Marlow.Postbag.RenderException: No statement for 2290-4417-0082
       ---> System.InvalidOperationException: The layout passed 10000 pages
        at Marlow.Postbag.Pdf.Paginator.NextPage() in /src/Paginator.cs:line 25
        at Marlow.Postbag.Pdf.Table.PlaceRow(Row row) in /src/Table.cs:line 88
        at Marlow.Postbag.Pdf.Layout.Arrange(Box box) in /src/Layout.cs:line 119
        --- End of inner exception stack trace ---
        at Marlow.Postbag.Renderer.Render(Statement statement) in /src/Renderer.cs:line 64
      {worker}
      """,
  },
  Draft {
    title: "Amounts are read in the server's own culture",
    tool,
    versions: ["2.7"],
    why: "The feed has a decimal point, and a server that's set to French expects a comma.",
    fix: "Name the feed's culture, or upgrade to 3.0.",
    snippet: "POSTBAG_FEED_CULTURE=en-GB",
    trace: """
      System.FormatException: The input string '204.50' was not in a correct format.
        at System.Decimal.Parse(String s)
        at Marlow.Postbag.Feed.AmountField.Read(String text) in /src/AmountField.cs:line 18
        at Marlow.Postbag.Feed.FeedReader.Next() in /src/FeedReader.cs:line 71
      {worker}
      """,
  },
  Draft {
    title: "The mail relay throttles a large batch",
    tool,
    versions: ["2.7", "3.0", "3.1"],
    why: "Outside production, the relay takes fifty messages a minute from each sender.",
    fix: "Slow the batch down, and resume it. Statements that were sent are skipped.",
    snippet: "postbag resume --per-minute 45",
    trace: """
      System.Net.Mail.SmtpException: 421 Too many messages from 10.18.4.27
        at System.Net.Mail.SmtpClient.Send(MailMessage message)
        at Marlow.Postbag.Mail.Relay.Deliver(Envelope envelope) in /src/Relay.cs:line 55
        at Marlow.Postbag.Mail.Outbox.FlushAsync() in /src/Outbox.cs:line 39
      {worker}
      """,
  },
  Draft {
    title: "The virus scanner has the spool file open",
    tool,
    versions: ["3.0", "3.1"],
    why: "On a laptop, the scanner opens each new PDF just as Postbag tries to move it.",
    fix: "Keep the spool in memory when you run it locally.",
    snippet: "postbag run --spool memory",
    trace: """
      System.IO.IOException: The file 'stmt-88301274.pdf' is being used by another process.
        at System.IO.FileSystem.MoveFile(String source, String destination)
        at Marlow.Postbag.Mail.Spool.Commit(String name) in /src/Spool.cs:line 42
        at Marlow.Postbag.Mail.Outbox.FlushAsync() in /src/Outbox.cs:line 33
      {worker}
      """,
  },
]
