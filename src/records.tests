fn complaint(line: Str) -> Text {
  _ = parse(line) catch e { return "{e}" }
  "accepted"
}

test "each kind of record is read" {
  expect parse(`{"type":"gift","id":"g1","project":"curl","amount":5.25,"donor":"Ann"}`)
    == :gift(Gift { id: "g1", project: "curl", amount: 5.25, donor: "Ann" })
  expect parse(`{"type":"choice","id":"c1","project":"curl","passes":{"zlib":12.5}}`)
      is :choice(choice)
    and choice.passes["zlib"] == 12.5
  expect parse(`{"type":"details","id":"d1","project":"curl","destination":null}`)
    == :details(Details { id: "d1", project: "curl", destination: none })
}

test "a gift is a positive number of whole cents" {
  amount = each("0", "-1", "0.001", "9000000000000.01", "1e30", "null")
  expect complaint(`{"type":"gift","id":"g","project":"p","amount":` + amount + `}`)
    .contains("amount")
}

test "percentages are positive, name each project once and add up to at most 100" {
  passes = each(
    `{"a":0}`,
    `{"a":-5}`,
    `{"a":0.001}`,
    `{"a":60,"b":40.01}`,
    `{"a":10,"a":20}`,
    `{"a b":10}`,
  )
  expect complaint(`{"type":"choice","id":"c","project":"p","passes":` + passes + `}`)
    .contains("passes")
}

test "a line that isn't a record is refused" {
  line = each(
    `gift 5`,
    `{"type":"gift","id":"g","project":"p","amount":5`,
    `{"type":"refund","id":"g","project":"p","amount":5}`,
    `{"type":"gift","project":"p","amount":5}`,
    `{"type":"gift","id":"g","project":"a\nb","amount":5}`,
    `{"type":"details","id":"d","project":"p","destination":" "}`,
    `{"type":"details","id":"d","project":"p","destinaton":"acct"}`,
  )
  expect complaint(line) != "accepted"
}

test "a record reads back as it was written" (record: Record) {
  expect parse(json.encode(record)) == record
}
