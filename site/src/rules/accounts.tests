test "an account number is masked however it's grouped" {
  expect Masked("account 40317729 is shut").text == "account •••••••• is shut"
  expect Masked("4111-1111-1111-1111").text == "••••-••••-••••-••••"
  expect Masked("GB29 NWBK 6016 1331 9268 19").text == "GB29 NWBK •••• •••• •••• ••"
  expect Masked("DE89370400440532013000").text == "DE••••••••••••••••••••"
  expect Masked("12.34.56.789").text == "••.••.••.•••"
  expect Masked("/in/acct_4031_7729.csv").text == "/in/acct_••••_••••.csv"
  expect Masked("4031\u{a0}7729, 4031 – 7729").text == "••••\u{a0}••••, •••• – ••••"
  expect Masked("４０３１７７２９").text == "••••••••"
}

test "shorter numbers are left alone" {
  text = each("", "1234567", "ORA-00060 in 4.12.0", "Ledger.java:1204, 8443", "1234\n5678")
  expect Masked(text).text == text
}

test "an account number is masked whatever is round it" (before: Text, after: Text) {
  masked = Masked("{before}4031-7729{after}")
  expect masked.text.contains("••••-••••") and not masked.text.contains("4031-7729")
  expect Masked(masked.text) == masked
}

test "text that's read from JSON is masked" {
  expect json.try_decode<Masked>(`"pay 40317729"`)?.text == "pay ••••••••"
  expect json.encode(Masked("pay 40317729")) == `"pay ••••••••"`
}
