// The calls that are noise whatever has been written up.
import ../rules/library { Library }
import ../rules/parse { parse }
import ../rules/search { search }
import ../rules/write_up { Case, Draft }
import ./ledgerline
import ./shelf

fn library_with(traces: [Text], tool: Str = "Loans") -> Library {
  own = List.filled_by(traces.size, at => {
    Case("MY-{at + 1}", Draft { tool, trace: traces[at] }.masked())
  })

  Library(shelf.known_cases() + own)
}

fn ranking(library: Library, text: Str) -> List<Text> {
  search(library, parse(text)).map(found => "{found.case.id} {found.score()}")
}

fn java_frames(calls: Str) -> Text {
  calls.words().list().map(call => "\tat {call}(Source.java:7)").join("\n")
}

fn null_pointer_in(calls: Str) -> Text { "java.lang.NullPointerException\n{java_frames(calls)}" }

const web = """
  org.springframework.web.method.support.InvocableHandlerMethod.doInvoke
  org.springframework.web.servlet.DispatcherServlet.doDispatch
  jakarta.servlet.http.HttpServlet.service
  org.apache.catalina.core.ApplicationFilterChain.doFilter
  org.apache.coyote.http11.Http11Processor.service
  org.apache.tomcat.util.net.SocketProcessorBase.run
  """

test "two crashes don't match because both are under Spring and Tomcat" {
  library = library_with([null_pointer_in("com.marlow.loans.Quotes.rate {web}")])
  expect ranking(library, null_pointer_in("com.marlow.cards.Limits.check {web}")) == []
  expect ranking(library, "{ledgerline.drafts[4].trace}\n{java_frames(web)}") == ["KE-105 100"]
}

const driver = """
  oracle.jdbc.driver.T4CTTIoer11.processError
  oracle.jdbc.driver.T4C8Oall.doOALL
  oracle.jdbc.driver.OraclePreparedStatement.executeUpdate
  com.zaxxer.hikari.pool.HikariProxyPreparedStatement.executeUpdate
  """

test "a deadlock finds its own fix, and not another error in Oracle's driver" {
  library =
    library_with(["java.sql.SQLException\n{java_frames("{driver} com.marlow.loans.Quotes.save")}"])
  lines = ledgerline.drafts[2].trace.lines()
  deadlock = "{lines[0]}\n{java_frames(driver)}\n{lines[2..].join("\n")}"
  expect ranking(library, deadlock) == ["KE-103 100"]
}

test "Hikari's pool still counts" {
  expect ranking(library_with([]), ledgerline.drafts[0].trace)
    == ["KE-101 100", "KE-102 58", "KE-205 48"]
}
