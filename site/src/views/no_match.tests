import test_tabs { BrowserTab, css, open_tab }
import ../helpers/steps { fill_in, paste_over }

with test_tabs

fn write_up(tab: BrowserTab, trace: Str) {
  tab.paste("Stack trace", trace)
  tab.click("Write it up")
  fill_in(tab, "Odd")
  tab.click("Save")
}

const under_flask = """
  Traceback (most recent call last):
    File "venv/site-packages/flask/app.py", line 1511, in wsgi_app
    File "venv/site-packages/flask/app.py", line 917, in full_dispatch_request
    File "venv/site-packages/flask/app.py", line 902, in dispatch_request
    File "loans/app.py", line 6, in quote
  KeyError: 'x'
  """

test "Flask's app.py is noise, and a program's own counts" {
  tab = open_tab("/")
  write_up(tab, under_flask)
  expect tab.texts(css(".dial")) == ["100"]
  expect tab.texts(css(".legend li")) == ["4 frames", "1 telling", "3 noise", "0 repeated"]
  paste_over(tab, "Stack trace", under_flask.replace("loans", "cards").replace("quote", "limit"))
  expect tab.is_visible("Nobody has written this one up")
}

test "the job runner is still noise after a write-up without it" {
  tab = open_tab("/")
  write_up(tab, "java.io.IOException\n\tat com.marlow.ledgerline.export.CsvWriter.flush(C.java:1)")
  runner = """
    java.lang.NullPointerException
      at com.marlow.ledgerline.core.StepExecutor.execute(StepExecutor.java:141)
      at com.marlow.ledgerline.core.JobRunner.run(JobRunner.java:77)
    """
  paste_over(tab, "Stack trace", runner)
  expect tab.is_visible("That trace is all noise")
}
