// The calls that are noise whatever has been written up.
import ../helpers/answers { known, library_with, ranking }
import ../helpers/printing {
  dotnet_frame, java_frame, java_frames, node_frame, path_in, python_frame,
}
import ../rules/library { Library }
import ../rules/parse { parse }
import ../rules/trace { Language }
import ../rules/write_up { Case, Draft }
import ./ledgerline

fn null_pointer_in(calls: Str) -> Text { "java.lang.NullPointerException\n{java_frames(calls)}" }

const web = """
  org.springframework.web.method.support.InvocableHandlerMethod.doInvoke
  org.springframework.web.servlet.DispatcherServlet.doDispatch
  jakarta.servlet.http.HttpServlet.service
  org.apache.catalina.core.ApplicationFilterChain.doFilter
  org.apache.coyote.http11.Http11Processor.service
  org.apache.tomcat.util.net.SocketProcessorBase.run
  """

test "two crashes don't match because both are under Spring and Tomcat" {
  library = library_with([null_pointer_in("com.marlow.loans.Quotes.rate {web}")])
  expect ranking(library, null_pointer_in("com.marlow.cards.Limits.check {web}")) == []
  expect ranking(library, "{ledgerline.drafts[4].trace}\n{java_frames(web)}") == ["KE-105 100"]
}

const driver = """
  oracle.jdbc.driver.T4CTTIoer11.processError
  oracle.jdbc.driver.T4C8Oall.doOALL
  oracle.jdbc.driver.OraclePreparedStatement.executeUpdate
  com.zaxxer.hikari.pool.HikariProxyPreparedStatement.executeUpdate
  """

test "a deadlock finds its own fix, and not another error in Oracle's driver" {
  library =
    library_with(["java.sql.SQLException\n{java_frames("{driver} com.marlow.loans.Quotes.save")}"])
  lines = ledgerline.drafts[2].trace.lines()
  deadlock = "{lines[0]}\n{java_frames(driver)}{lines[2..].join("\n")}"
  expect ranking(library, deadlock) == ["KE-103 100"]
}

test "Hikari's pool still counts" {
  expect ranking(known, ledgerline.drafts[0].trace) == ["KE-101 100", "KE-102 58", "KE-205 48"]
}

const more_java = """
  org.springframework.security.web.FilterChainProxy.doFilter
  org.springframework.transaction.interceptor.TransactionInterceptor.invoke
  javax.servlet.http.HttpServlet.service org.apache.jasper.servlet.JspServlet.service
  oracle.net.ns.NSProtocol.connect oracle.sql.CLOB.getChars
  com.zaxxer.hikari.pool.ProxyPreparedStatement.executeUpdate
  com.zaxxer.hikari.pool.ProxyConnection.commit com.zaxxer.hikari.pool.HikariProxyResultSet.next
  """

const python_files = """
  flask/app flask/json/__init__ werkzeug/serving werkzeug/debug/__init__
  django/core/handlers/base django/db/models/query django/contrib/auth/decorators
  """

const node_files = "express/lib/router/layer express/lib/router/index router/lib/route router/index"

const dotnet_calls = """
  Microsoft.AspNetCore.Routing.EndpointMiddleware.Invoke
  Microsoft.AspNetCore.Mvc.Infrastructure.ResourceInvoker.<InvokeAsync>g__Awaited|17_0
  Microsoft.Extensions.Internal.ObjectMethodExecutor.Execute
  """

const python_folders = [
  "venv/site-packages/",
  "/usr/lib/python3/dist-packages/",
  `C:\flask\Lib\site-packages\`,
  "/srv/django/site-packages/Django-1.11.egg/",
  "",
]

const node_folders = [
  "/app/node_modules/",
  "file:///app/node_modules/.pnpm/express@4.18.2/node_modules/",
  `C:\app\node_modules\`,
  "node_modules/",
]

fn paths_of(folders: [Str], files: Str) -> List<Text> {
  folders.flat_map(folder => files.words().list().map(file => path_in(folder, file)))
}

fn framework_frames(language: Language) -> List<Text> {
  match language {
    :java => "{web} {driver} {more_java}".words().list().map(java_frame)
    :python => paths_of(python_folders, python_files).map(path => python_frame(path, "run"))
    :node => paths_of(node_folders, node_files).map(path => node_frame(path, "run"))
    :dotnet => dotnet_calls.words().list().map(dotnet_frame)
  }
}

fn own_frame(language: Language, name: Str) -> Text {
  match language {
    :java => java_frame("com.marlow.Job.{name}")
    :python => python_frame("/srv/app", name)
    :node => node_frame("/srv/index", name)
    :dotnet => dotnet_frame("Marlow.Job.{name}")
  }
}

test "each framework's calls are noise, wherever it's installed" {
  for frame in Language.all.flat_map(framework_frames) {
    expect parse(frame).language is not none
    expect (frame, ranking(library_with([frame]), frame)) == (frame, [])
  }
}

type Method = load | post | send

// One of a program's own calls, with any of the framework's before it.
data Stretch { framework: List<u8>, own: Method }
type Stack = List<Stretch> where it.size <= 4
type Stacks = List<Stack> where it.size <= 4

fn printed(language: Language, stack: Stack, has_framework: Bool) -> Text {
  frames = if has_framework { framework_frames(language) } else { [""] }
  lines = stack.flat_map(
    it => it.framework.map(pick => copy frames[pick % frames.size])
      + [own_frame(language, it.own.name)]
  )
  lines.join("\n")
}

test "a ranking is what it would be with no framework in any trace" (
  language: Language,
  written_up: Stacks,
  pasted: Stack,
) {
  rankings = [true, false].map(
    has_framework => ranking(
      library_with(written_up.map(stack => printed(language, stack, has_framework))),
      printed(language, pasted, has_framework),
    )
  )
  expect rankings[0] == rankings[1]
}

test "a call still counts if only a name in it is a framework's" {
  frame = each(
    python_frame("/srv/loans/flask", "run"),
    python_frame("/srv/django/loans/views", "run"),
    python_frame("/srv/loans/flask/__init__", "run"),
    python_frame("venv/site-packages/flask_login/utils", "run"),
    python_frame("venv/site-packages/loans/django/views", "run"),
    node_frame("/app/express", "run"),
    node_frame("/app/router/index", "run"),
    node_frame("router/index", "run"),
    node_frame("/app/node_modules/express-session/index", "run"),
    node_frame("/app/node_modules/express/node_modules/qs/parse", "run"),
    java_frame("org.springframework.jdbc.core.JdbcTemplate.execute"),
    java_frame("org.apache.jsp.quote_jsp._jspService"),
    java_frame("com.zaxxer.hikari.pool.PoolBase.newConnection"),
    java_frame("com.zaxxer.hikari.pool.ProxyLeakTask.run"),
    dotnet_frame("Marlow.AspNetCore.Auth.Invoke"),
  )
  expect ranking(library_with([frame]), frame) == ["MY-1 100"]
}

test "what's noise with only the page's write-ups is noise whatever is added" (
  added: List<(u8, Bool)>,
) {
  own = added.map(((pick, has_trace)) => {
    like = known.cases[pick % known.cases.size]
    trace = if has_trace { like.write_up.trace.text } else { java_frame("a.Job.run") }
    Case("MY-1", Draft { tool: like.tool(), trace }.masked())
  })

  grown = Library(known.cases + own)
  for call in known.cases.flat_map(case => copy case.chain.calls) {
    expect known.standing(call) is :telling(_) or grown.standing(call) == known.standing(call)
  }
}
