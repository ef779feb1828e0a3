// Made-up write-ups for Riskgrid, which values portfolios in Python.
import ../rules/write_up { Draft }

const tool = "Riskgrid"

pub const command = """
  Traceback (most recent call last):
    File "<frozen runpy>", line 198, in _run_module_as_main
    File "/opt/venv/site-packages/click/core.py", line 1078, in main
    File "/opt/venv/site-packages/click/core.py", line 783, in invoke
    File "/opt/venv/site-packages/riskgrid/cli.py", line 52, in run
  """

pub const drafts: List<Draft> = [
  Draft {
    title: "A curve still asks for a retired tenor",
    tool,
    versions: ["7.2", "7.3"],
    why: "Market Data stopped publishing the two-week tenor, and your cached curve definitions still list it.",
    fix: "Refresh the definitions. From 7.4, that happens every morning.",
    snippet: "riskgrid cache refresh --curves",
    trace: """
      Traceback (most recent call last):
        File "/opt/venv/site-packages/riskgrid/curves.py", line 88, in build_curve
        File "/opt/venv/site-packages/riskgrid/bootstrap.py", line 41, in solve_segment
        File "/opt/venv/site-packages/riskgrid/quotes.py", line 23, in quote_for
        File "/opt/venv/site-packages/pandas/indexes/base.py", line 3812, in get_loc
      KeyError: '2W'

      The above exception was the direct cause of the following exception:

      {command}
        File "/opt/venv/site-packages/riskgrid/curves.py", line 91, in build_curve
      riskgrid.errors.CurveError: Can't build EUR-OIS for 2026-06-01
      """,
  },
  Draft {
    title: "The quotes were read before the snapshot finished",
    tool,
    versions: ["7.3", "7.4"],
    why: "The morning snapshot is written one tenor at a time. A run that starts too early sees only part of it.",
    fix: "Have the run wait for a complete snapshot.",
    snippet: "riskgrid run --wait-for-snapshot",
    trace: """
      {command}
        File "/opt/venv/site-packages/riskgrid/curves.py", line 94, in build_curve
        File "/opt/venv/site-packages/riskgrid/quotes.py", line 31, in quote_for
        File "/opt/venv/site-packages/riskgrid/snapshot.py", line 66, in latest_row
        File "/opt/venv/site-packages/pandas/indexes/base.py", line 3812, in get_loc
      KeyError: '30Y'
      """,
  },
  Draft {
    title: "Negative rates leave the solver without a bracket",
    tool,
    versions: ["7.2"],
    why: "The solver only looks for rates above zero, and some stress scenarios go below it.",
    fix: "Lower the solver's floor, or upgrade to 7.3.",
    snippet: "riskgrid run --rate-floor=-0.05",
    trace: """
      {command}
        File "/opt/venv/site-packages/riskgrid/stress.py", line 57, in apply_shock
        File "/opt/venv/site-packages/riskgrid/bootstrap.py", line 49, in solve_segment
        File "/opt/venv/site-packages/scipy/optimize/_zeros_py.py", line 806, in brentq
      ValueError: f(a) and f(b) must have different signs
      """,
  },
  Draft {
    title: "A fund holds units of itself",
    tool,
    versions: ["7.2", "7.3", "7.4"],
    why: "Look-through replaces each fund with its holdings. A feeder fund that its master also holds is expanded for ever.",
    fix: "Value circular holdings at their published price.",
    snippet: "riskgrid run --on-cycle=use-nav",
    trace: """
      {command}
        File "/opt/venv/site-packages/riskgrid/portfolio.py", line 120, in exposures
        File "/opt/venv/site-packages/riskgrid/funds.py", line 34, in look_through
        [Previous line repeated 989 more times]
      RecursionError: maximum recursion depth exceeded
      """,
  },
  Draft {
    title: "A lambda can't be sent to the grid's workers",
    tool,
    versions: ["7.4"],
    why: "Version 7.4 starts its workers afresh, so a custom pricer has to be pickled, and a lambda can't be.",
    fix: "Define the pricer with def, at the top level of a module.",
    trace: """
      {command}
        File "/opt/venv/site-packages/riskgrid/grid.py", line 73, in scatter
        File "/usr/lib/python3.12/multiprocessing/connection.py", line 206, in send
        File "/usr/lib/python3.12/multiprocessing/reduction.py", line 51, in dumps
      _pickle.PicklingError: Can't pickle <function <lambda> at 0x7f3a9c2b1d60>
      """,
  },
]
