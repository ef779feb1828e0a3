import test_tabs { css }
import ../helpers/steps { paste_over, search_for, write_up }

with test_tabs

const under_flask = """
  Traceback (most recent call last):
    File "venv/site-packages/flask/app.py", line 1511, in wsgi_app
    File "venv/site-packages/flask/app.py", line 917, in full_dispatch_request
    File "venv/site-packages/flask/app.py", line 902, in dispatch_request
    File "loans/app.py", line 6, in quote
  KeyError: 'x'
  """

test "Flask's app.py is noise, and a program's own counts" {
  tab = search_for(under_flask)
  write_up(tab, "Odd")
  expect tab.texts(css(".dial")) == ["100"]
  expect tab.texts(css(".legend li")) == ["4 frames", "1 telling", "3 noise", "0 repeated"]
  paste_over(tab, "Stack trace", under_flask.replace("loans", "cards").replace("quote", "limit"))
  expect tab.is_visible("Nobody has written this one up")
}

test "the job runner is still noise after a write-up without it" {
  tab = search_for(
    "java.io.IOException\n\tat com.marlow.ledgerline.export.CsvWriter.flush(C.java:1)"
  )
  write_up(tab, "Odd")
  runner = """
    java.lang.NullPointerException
      at com.marlow.ledgerline.core.StepExecutor.execute(StepExecutor.java:141)
      at com.marlow.ledgerline.core.JobRunner.run(JobRunner.java:77)
    """
  paste_over(tab, "Stack trace", runner)
  expect tab.is_visible("That trace is all noise")
}
