fn Pairs.shown(self) -> List<Text> { @list.map(pair => "{pair.android}|{pair.ios}") }

test "a file lists the pairs" {
  pairs = Pairs.parse("\u{feff}# Payments\r\n\r\n send_title = payment.send \r\nsum=1 + 1 = 2")
  expect pairs.shown() == ["send_title|payment.send", "sum|1 + 1 = 2"]
}

fn refusal(text: Str) -> BadLine? {
  _ = Pairs.parse(text) catch e { return e }
  none
}

test "a bad line is reported with its number" {
  (line, problem) = each(
    ("send", Problem.not_a_pair),
    (" = ", Problem.not_a_pair),
    ("send title = a", Problem.bad_name),
    ("2fa = a", Problem.bad_name),
    ("a = \u{1}", Problem.bad_key),
    (`a = "\u0001"`, Problem.bad_key),
    (`a = "Hi" there`, Problem.bad_quotes),
    (`other = "Pay"`, Problem.repeated),
    ("pay = other", Problem.repeated),
    ("other = Pay", Problem.repeated),
    ("pay =", Problem.repeated),
    ("= Pay", Problem.repeated),
  )

  expect refusal("pay = Pay\n{line}") == BadLine { line_number: 2, problem }
}

test "names that differ only in case and separators are paired" {
  var pairs = Pairs.parse("")
  pairs.add_lookalikes(["send_title", "ok", "fee"], ["OK", "Send.Title", "fees"])
  expect pairs.shown() == ["send_title|Send.Title", "ok|OK"]
  expect pairs.unpaired(:android, ["ok", "fee"]) == ["fee"]
}

test "several names that look alike are left unpaired" {
  var pairs = Pairs.parse("")
  pairs.add_lookalikes(["log_in", "login", "pay"], ["logIn", "pay", "Pay"])
  expect pairs.shown().is_empty()
}

test "the file comes before a likeness" {
  var pairs = Pairs.parse("pay = send\nback =\n= help")
  pairs.add_lookalikes(["pay", "send", "back", "help"], ["pay", "send", "back", "help"])
  expect pairs.shown() == ["pay|send"]
  expect pairs.unpaired(:ios, ["pay", "send", "back", "help"]) == ["pay", "back"]
}

test "an earlier pair is kept only if it looks alike, and the file allows it" {
  earlier = [("log_in", "logIn"), ("pay", "send"), ("ok", "OK")]
  var pairs = Pairs.parse("ok =")
  pairs.keep_lookalikes(earlier.map(((android, ios)) => Both<Text> { android, ios }))
  pairs.add_lookalikes(["log_in", "login"], ["logIn"])
  expect pairs.shown() == ["log_in|logIn"]
}
