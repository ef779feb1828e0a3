fn shown(message: Str) -> Text {
  pieces_of(scrub(message).text)
    .map(piece => piece.value.map(value => "[{value.name}]") else piece.text)
    .join("")
}

test "a timestamp is one value, and isn't taken for an account" {
  stamp = each(
    "2027-01-08T14:03:11.482Z",
    "2027-01-08 14:03:11,482",
    "2027-01-08T14:03:11+01:00",
    "08/01/2027 9:03:11",
    "2027.01.08T14:03:11",
    "08.01.2027 14:03:11",
    "14:03:11",
    "2027-01-08",
  )
  expect scrub("at {stamp}, it fell").text == "at <time>, it fell"
}

expect scrub("[08/Jan/2027:14:03:11 +0000]").text == "[08/Jan/2027:<time> +0000]"

test "ids and network addresses are masked" {
  expect shown("job 3F2B8C1E-9d4a-4e7b-8a10-5c6d7e8f9a0b") == "job [id]"
  expect shown("Session@1b6d3586 at 0x7f3a9c2b1d60") == "Session@[id] at [id]"
  expect shown("refused by 10.42.7.113:8443.") == "refused by [address]."
}

test "a message's durations, counts and accounts are masked" {
  expect shown("timed out after 300ms on row 18204") == "timed out after [number]ms on row [number]"
  expect shown("né 4031-7729 → 5512 0098 77") == "né [account] → [account]"
}

test "codes, versions and places stay" {
  text = each("", "ORA-00060: 503", "HRESULT 0x8007000E", "v4.12.0", "main.js:12:34", "<init>")
  expect shown(text) == text
}

test "the pieces of a message spell it out" (message: Text) {
  expect pieces_of(message).map(piece => piece.text).join("") == message
}

test "a code of eight digits can't be told from an account" {
  expect shown("HRESULT 0x80070005") == "HRESULT 0x[account]"
}

test "an account number is masked when part of it passes for a date, an address or an id" {
  expect scrub("acct 2012/34/56/7890123").text == "acct <time>/•••••••"
  expect scrub("card 4111-2011-11-11-111").text == "card ••••-<time>-•••"
  expect scrub("acct 12.34.56.78.901").text == "acct <address>.•••"
  expect scrub("acct 4031 772906abcdef").text == "acct •••• <id>"
}

table Group | text: Str {
  short     | "7"
  long      | "4111"
  date      | "2011-11-11"
  slashed   | "11/11/2011"
  address   | "10.4.7.1"
  wide      | "４０"
}

table Gap   | text: Str {
  space     | " "
  dash      | "-"
  slash     | "/"
  dot       | "."
  long_dash | " – "
}

test "no digit of an account number is left, whatever its groups look like" (
  before: List<(Group, Gap)>,
  after: List<(Group, Gap)>,
) {
  groups = before + [(each(Group.date, :slashed), Gap.dash)] + after
  number = groups.map(((group, gap)) => "{group.text}{gap.text}").join("")
  scrubbed = scrub("né 1, {number}, row 2").text
  expect scrubbed.char_list().filter(c => c is '0'..='9' | '０'..='９') == ['1', '2']
  expect scrubbed.starts_with("né 1, ") and scrubbed.ends_with(", row 2")
  expect scrub(scrubbed).text == scrubbed
}
