import unicode

test "an account number is masked however it's grouped" {
  expect Masked("account 40317729 is shut").text == "account •••••••• is shut"
  expect Masked("4111-1111-1111-1111").text == "••••-••••-••••-••••"
  expect Masked("GB29 NWBK 6016 1331 9268 19").text == "GB29 NWBK •••• •••• •••• ••"
  expect Masked("DE89370400440532013000").text == "DE••••••••••••••••••••"
  expect Masked("12.34.56.789").text == "••.••.••.•••"
  expect Masked("/in/acct_4031_7729.csv").text == "/in/acct_••••_••••.csv"
  expect Masked("4031\u{a0}7729, 4031 – 7729").text == "••••\u{a0}••••, •••• – ••••"
  expect Masked("４０３１７７２９").text == "••••••••"
}

// The claims use the code's own idea of a digit and a separator, so these are written out.
test "each script's digits and each kind of space or dash are covered" {
  digits = each("0123456789", "٠١٢٣٤٥٦٧٨٩", "۰۱۲۳۴۵۶۷۸۹", "०१२३४५६७८९", "０１２３４５６７８９")
  gap = " \t-./_\u{a0}\u{2000}\u{2009}\u{2011}\u{2013}\u{2015}\u{202f}".char_list()[each(0..13)]
  expect Masked("4031{gap}{digits}").text == "••••{gap}••••••••••"
}

fn all_in(category: Str) -> List<Char> {
  ranges = unicode.category_ranges(category) else panic("it's a category")
  var chars = List<Char>()
  for range in ranges.chunks(2) {
    for code in range[0]..=range[1] { chars.push(Char(u32(code))) }
  }

  chars
}

// Unicode's spaces, dashes and invisible marks, and the signs that people use as those.
fn all_gaps() -> List<Char> {
  all_in("Zs") + all_in("Pd") + all_in("Cf") + "\t./_\u{2212}\u{ff0e}\u{ff0f}\u{ff3f}".char_list()
}

test "every digit that Unicode has is hidden" {
  for digit in all_in("Nd") { expect Masked("{digit}".repeat(8)).text == "••••••••" }
}

// A gap as it's typed, and as a URL, JSON, Python and HTML write it.
fn spellings(gap: Char) -> List<Text> {
  code = Int(u32(gap))
  in_url = "{gap}".bytes.map(byte => "%{Int(byte).hex(2)}").join("")
  var all: List<Text> = ["{gap}", in_url, in_url.upper_ascii()]
  if code <= 0xffff { all.push("\\u{code.hex(4)}") }
  if code <= 0xff { all.push("\\x{code.hex(2)}") }
  all + match gap {
    ' ' => ["+"]
    '\t' => [`\t`]
    '/' => [`\/`]
    '\u{a0}' => ["&nbsp;"]
    else => []
  }
}

test "every gap joins an account number's groups, however it's spelled" {
  for gap in all_gaps().flat_map(spellings) {
    masked = Masked("né 1, 4031{gap}77{gap}29, row 2")
    expect masked.text.starts_with("né 1, ••••") and masked.text.ends_with("••, row 2")
    expect not masked.text.contains("77") and Masked(masked.text) == masked
  }
}

test "an escape's own digits don't make a number longer" {
  text = each("12%2034%2056", `123\xa0456`, "4031%2C7729", `4031\n7729`, "100%", `1\u00`)
  expect Masked(text).text == text
}

test "shorter numbers are left alone" {
  text = each("", "1234567", "ORA-00060 in 4.12.0", "Ledger.java:1204, 8443", "1234\n5678")
  expect Masked(text).text == text
}

test "an account number is masked whatever is round it" (before: Text, after: Text) {
  masked = Masked("{before}4031-7729{after}")
  expect masked.text.contains("••••-••••") and not masked.text.contains("4031-7729")
  expect Masked(masked.text) == masked
}

test "text that's read from JSON is masked" {
  expect json.try_decode<Masked>(`"pay 40317729"`)?.text == "pay ••••••••"
  expect json.encode(Masked("pay 40317729")) == `"pay ••••••••"`
}
