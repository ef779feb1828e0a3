test "an account number is masked however it's grouped" {
  expect Masked("account 40317729 is shut").text == "account •••••••• is shut"
  expect Masked("4111-1111-1111-1111").text == "••••-••••-••••-••••"
  expect Masked("GB29 NWBK 6016 1331 9268 19").text == "GB29 NWBK •••• •••• •••• ••"
  expect Masked("DE89370400440532013000").text == "DE••••••••••••••••••••"
  expect Masked("12.34.56.789").text == "••.••.••.•••"
  expect Masked("/in/acct_4031_7729.csv").text == "/in/acct_••••_••••.csv"
  expect Masked("4031\u{a0}7729, 4031 – 7729").text == "••••\u{a0}••••, •••• – ••••"
  expect Masked("４０３１７７２９").text == "••••••••"
}

// The claims use the code's own idea of a digit and a separator, so these are written out.
test "each script's digits and each kind of space or dash are covered" {
  digits = each("0123456789", "٠١٢٣٤٥٦٧٨٩", "۰۱۲۳۴۵۶۷۸۹", "०१२३४५६७८९", "０１２３４５６７８９")
  gap = " \t-./_\u{a0}\u{2000}\u{2009}\u{2011}\u{2013}\u{2015}\u{202f}".char_list()[each(0..13)]
  expect Masked("4031{gap}{digits}").text == "••••{gap}••••••••••"
}

test "shorter numbers are left alone" {
  text = each("", "1234567", "ORA-00060 in 4.12.0", "Ledger.java:1204, 8443", "1234\n5678")
  expect Masked(text).text == text
}

test "an account number is masked whatever is round it" (before: Text, after: Text) {
  masked = Masked("{before}4031-7729{after}")
  expect masked.text.contains("••••-••••") and not masked.text.contains("4031-7729")
  expect Masked(masked.text) == masked
}

test "text that's read from JSON is masked" {
  expect json.try_decode<Masked>(`"pay 40317729"`)?.text == "pay ••••••••"
  expect json.encode(Masked("pay 40317729")) == `"pay ••••••••"`
}
