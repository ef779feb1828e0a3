import test_tabs { css, open_tab }
import ../helpers/steps { export_file, import_file }

with test_tabs

const by_hand = `[{"title":"Odd 40317729","tool":"Loom","versions":["1"],"why":"","fix":"Wait","snippet":"","trace":"at a.B.c(B.java:1)"}]`

test "an export is masked, and importing it twice adds it once" {
  tab = open_tab("/")
  steps.write_up_example(tab, "No sweep")
  exported = export_file(tab)
  expect exported.contains("Account •••••••• has") and not exported.contains("7741")

  colleague = open_tab("/?view=library", browser: "colleague")
  import_file(colleague, exported)
  expect colleague.is_visible("Added 1 of 1 write-up.") and colleague.is_visible("No sweep")
  import_file(colleague, exported)
  expect colleague.is_visible("Added 0 of 1 write-up. You had the rest.")
  colleague.click(css("nav a", text: "Search"))
  colleague.click("Something new")
  expect colleague.texts(css(".match strong")) == ["No sweep"]
}

test "an account number that starts like a date isn't copied, stored or exported" {
  tab = open_tab("/")
  tab.paste("Stack trace", "a.OddError: acct 2012/34/56/7890123\n\tat a.Job.run(Job.java:1)")
  tab.click("Copy it for the tools group")
  steps.write_up(tab, "Odd")
  for text in [tab.copied(), tab.stored(:unsent, "write-ups"), export_file(tab)] {
    expect text is some(masked) and masked.contains("•••••••") and not masked.contains("7890123")
  }
}

test "a file that was written by hand is masked before it's stored" {
  tab = open_tab("/?view=library")
  import_file(tab, by_hand)
  expect (tab.stored(:unsent, "write-ups") else "").contains(`"Odd ••••••••"`)
}

test "a write-up that's all noise is imported, listed and exported" {
  tab = open_tab("/?view=library")
  import_file(tab, by_hand.replace("a.B.c", "oracle.jdbc.driver.T4C8Oall.doOALL"))
  tab.reload()
  expect tab.is_visible("Odd ••••••••") and export_file(tab).contains("doOALL")
}

test "a damaged or incomplete file adds nothing" {
  tab = open_tab("/?view=library")
  untitled = by_hand.replace("Odd 40317729", " ")
  import_file(tab, each("", by_hand[..40], untitled))
  expect tab.is_visible("That isn't a file of write-ups, so nothing was added.")
  expect tab.is_disabled("Export mine")
}

test "an account number isn't copied or stored, whichever space or dash is between its groups" {
  tab = open_tab("/")
  account = each("4031\u{3000}7729", "4031\u{2212}7729", "4031%207729", `4031\xa07729`)
  tab.paste("Stack trace", "a.OddError: no {account}\n\tat a.Job.run(Job.java:1)")
  tab.click("Copy it for the tools group")
  steps.write_up(tab, "Odd")
  for text in [tab.copied(), tab.stored(:unsent, "write-ups")] {
    expect text is some(masked) and masked.contains("no ••••") and not masked.contains("7729")
  }
}

// A browser counts a bullet as one character, and a file has three bytes for it.
test "an export of more than 5 MB can be imported" {
  set_time_limit(120s)
  tab = open_tab("/?view=library")
  import_file(tab, by_hand.replace("Wait", "7".repeat(1_700_000)))
  colleague = open_tab("/?view=library", browser: "colleague")
  import_file(colleague, export_file(tab))
  expect colleague.is_visible("Added 1 of 1 write-up.")
}

test "whatever the page holds comes back from its export, even if it was too large to store" {
  set_time_limit(120s)
  (fix, write_ups) =
    each((`\"é\\ 😀\n<time>`, 3), ("é".repeat(900_000), 3), ("x".repeat(3_000_000), 2))
  tab = open_tab("/?view=library")
  for at in 0..write_ups { import_file(tab, by_hand.replace("Wait", "{fix}{at}")) }
  exported = export_file(tab)
  expect exported.count(`"title"`) == write_ups

  colleague = open_tab("/?view=library", browser: "colleague")
  import_file(colleague, exported)
  expect not colleague.is_disabled("Export mine")
  expect export_file(colleague) == exported
}

test "an imported write-up joins its tool's facet, however the tool is spelled" {
  tab = open_tab("/?view=library")
  theirs = by_hand.replace("Loom", "ledgerline ")
  import_file(tab, theirs.replace("a.B.c", "com.zaxxer.hikari.pool.HikariPool.getConnection"))
  tab.visit("/")
  tab.click("Java timeout")
  expect tab.texts(css(".facets b")) == ["Ledgerline", "Keystone"]
  tab.click("Ledgerline, 3 fixes")

  // Editing it isn't taken for a clash with another tab.
  tab.click(css(".match strong", text: "Odd ••••••••"))
  tab.click("Edit")
  steps.paste_over(tab, "Title", "Even")
  tab.click("Save")
  expect tab.is_visible("Saved MY-1 in this browser.")
}
