fn Pairs.shown(self) -> List<Text> { @list.map(pair => "{pair.android}|{pair.ios}") }

test "a file lists the pairs" {
  pairs = Pairs.parse("\u{feff}# Payments\r\n\r\n send_title = payment.send \r\nsum=1 + 1 = 2")
  expect pairs.shown() == ["send_title|payment.send", "sum|1 + 1 = 2"]
}

fn refusal(text: Str) -> BadLine? {
  _ = Pairs.parse(text) catch e { return e }
  none
}

test "a bad line is reported with its number" {
  (line, problem) = each(
    ("send", Problem.not_a_pair),
    (" = ", Problem.not_a_pair),
    ("send title = a", Problem.bad_name),
    ("2fa = a", Problem.bad_name),
    ("a = \u{1}", Problem.bad_key),
    (`a = "\u0001"`, Problem.bad_key),
    (`a = "Hi" there`, Problem.bad_quotes),
    (`other = "Pay"`, Problem.repeated),
    ("pay = other", Problem.repeated),
    ("other = Pay", Problem.repeated),
    ("pay =", Problem.repeated),
    ("= Pay", Problem.repeated),
  )

  expect refusal("pay = Pay\n{line}") == BadLine { line_number: 2, problem }
}

// From the Java Language Specification, section 3.9, in its columns.
const java_keywords = """
  abstract   continue   for          new         switch
  assert     default    if           package     synchronized
  boolean    do         goto         private     this
  break      double     implements   protected   throw
  byte       else       import       public      throws
  case       enum       instanceof   return      transient
  catch      extends    int          short       try
  char       final      interface    static      void
  class      finally    long         strictfp    volatile
  const      float      native       super       while
  _
  """

const contextual_keywords = """
  exports    opens      requires     uses        yield
  module     permits    sealed       var         provides
  to         when       open         record      transitive
  with
  """

test "a reserved word is refused as an Android name, and nowhere else" {
  for word in java_keywords.words().list() + ["true", "false", "null"] {
    for line in ["{word} = key", " {word}=key", "{word} ="] {
      expect refusal("pay = Pay\n{line}")?.line_number == 2
    }

    expect refusal("name = {word}") is none and refusal("= {word}") is none
    for name in ["{word}_", "_{word}", "{word}.a", "a.{word}", "{word}2"] {
      expect refusal("{name} = key") is none
    }

    if word != "_" {
      expect refusal("{word[..1].upper_ascii()}{word[1..]} = key") is none
    }
  }
}

test "a word that's only reserved in some places can be an Android name" {
  for word in contextual_keywords.words() { expect refusal("{word} = key") is none }
}

test "names that differ only in case and separators are paired" {
  var pairs = Pairs.parse("")
  pairs.add_lookalikes(["send_title", "ok", "fee"], ["OK", "Send.Title", "fees"])
  expect pairs.shown() == ["send_title|Send.Title", "ok|OK"]
  expect pairs.unpaired(:android, ["ok", "fee"]) == ["fee"]
}

test "several names that look alike are left unpaired" {
  var pairs = Pairs.parse("")
  pairs.add_lookalikes(["log_in", "login", "pay"], ["logIn", "pay", "Pay"])
  expect pairs.shown().is_empty()
}

test "the file comes before a likeness" {
  var pairs = Pairs.parse("pay = send\nback =\n= help")
  pairs.add_lookalikes(["pay", "send", "back", "help"], ["pay", "send", "back", "help"])
  expect pairs.shown() == ["pay|send"]
  expect pairs.unpaired(:ios, ["pay", "send", "back", "help"]) == ["pay", "back"]
}

test "an earlier pair is kept only if it looks alike, and the file allows it" {
  earlier = [("log_in", "logIn"), ("pay", "send"), ("ok", "OK")]
  var pairs = Pairs.parse("ok =")
  pairs.keep_lookalikes(earlier.map(((android, ios)) => Both<Text> { android, ios }))
  pairs.add_lookalikes(["log_in", "login"], ["logIn"])
  expect pairs.shown() == ["log_in|logIn"]
}
