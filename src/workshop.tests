fn Workshop.say(edit self, line: Str) -> Text { @reply(line).join("\n") }

test "the hanging letters follow each word and each undo" {
  var bench = Workshop()
  expect bench.say("xqz").contains("Hanging on the right: QZ. The left end wants -ZQ")
  expect bench.say("/right jq").contains("Hanging on the right: QZJQ.")
  expect bench.say("zq").contains("Hanging on the right: JQ.")
  expect bench.say("/undo").contains("Hanging on the right: QZJQ.")
  expect bench.say("qj zq").contains("The inscription is closed.")
}

test "a refused word changes nothing" {
  var bench = Workshop()
  _ = bench.say("xqz")
  before = bench.history
  expect bench.say("star").starts_with("That does not mirror")
  expect bench.say("zq 2").starts_with("He has punches only")
  expect bench.history == before
}

test "a new plate can be taken back, and a blank one can't" {
  var bench = Workshop()
  expect bench.say("/undo") == "There is nothing to take back."
  _ = bench.say("xqz")
  expect bench.say("/new").starts_with("The plate is blank.")
  expect bench.say("/undo").contains("Hanging on the right: QZ.")
}
