import ./samples { plural_name, string_name }

fn strings(texts: [Str]) -> List<Name> { texts.map(string_name) }

fn Pairs.shown(self) -> List<Text> {
  @list.map(pair => "{pair.kind.prefix}{pair.android}|{pair.ios}")
}

test "a file lists the pairs" {
  pairs = Pairs.parse("\u{feff}# Payments\r\n\r\n send_title = payment.send \r\nsum=1 + 1 = 2")
  expect pairs.shown() == ["send_title|payment.send", "sum|1 + 1 = 2"]
}

fn refusal(text: Str) -> BadLine? {
  _ = Pairs.parse(text) catch e { return e }
  none
}

test "a bad line is reported with its number" {
  (line, problem) = each(
    ("send", Problem.not_a_pair),
    (" = ", Problem.not_a_pair),
    ("send title = a", Problem.bad_name),
    ("2fa = a", Problem.bad_name),
    ("a = \u{1}", Problem.bad_key),
    (`a = "\u0001"`, Problem.bad_key),
    ("= \u{1}", Problem.bad_key),
    ("a = Order #1", Problem.comment),
    (`a = "Hi" there`, Problem.bad_quotes),
    (`other = "Pay"`, Problem.repeated),
    ("pay = other", Problem.repeated),
    ("other = Pay", Problem.repeated),
    ("pay =", Problem.repeated),
    ("= Pay", Problem.repeated),
    ("plural: =", Problem.not_a_pair),
    ("plural: 2fa = a", Problem.bad_name),
    ("plural: plural: a = a", Problem.bad_name),
    ("plural: new = new", Problem.reserved_name),
  )

  expect refusal("pay = Pay\n{line}") == BadLine { line_number: 2, problem }
}

test "whatever a line says, a comment after it is refused, and never changes what it says" {
  line = each("a =", "a = k", "a=k#1", "a = two words", `a = "k #1"`, "= k", "=", "plural: a = k")
  space = each(" ", "  ", "\t", " \t", "\u{a0}", "\u{2009}", "\u{3000}")
  comment = each("#", "#note", "# a = b", `# "quoted"`, "## x #")
  expect refusal("pay = Pay\n{line}{space}{comment}")?.line_number == 2
  expect refusal("a ={comment}")?.line_number == 1
}

// From the Java Language Specification, section 3.9, in its columns.
const java_keywords = """
  abstract   continue   for          new         switch
  assert     default    if           package     synchronized
  boolean    do         goto         private     this
  break      double     implements   protected   throw
  byte       else       import       public      throws
  case       enum       instanceof   return      transient
  catch      extends    int          short       try
  char       final      interface    static      void
  class      finally    long         strictfp    volatile
  const      float      native       super       while
  _
  """

const contextual_keywords = """
  exports    opens      requires     uses        yield
  module     permits    sealed       var         provides
  to         when       open         record      transitive
  with
  """

test "a reserved word is refused as an Android name, and nowhere else" {
  for word in java_keywords.words().list() + ["true", "false", "null"] {
    for line in ["{word} = key", " {word}=key", "{word} ="] {
      expect refusal("pay = Pay\n{line}")?.line_number == 2
    }

    expect refusal("name = {word}") is none and refusal("= {word}") is none
    for name in ["{word}_", "_{word}", "{word}.a", "a.{word}", "{word}2"] {
      expect refusal("{name} = key") is none
    }

    if word != "_" {
      expect refusal("{word[..1].upper_ascii()}{word[1..]} = key") is none
    }
  }
}

test "a word that's only reserved in some places can be an Android name" {
  for word in contextual_keywords.words() { expect refusal("{word} = key") is none }
}

test "names that differ only in case and separators are paired" {
  var pairs = Pairs.parse("")
  pairs.add_lookalikes(strings(["send_title", "ok", "fee"]), strings(["OK", "Send.Title", "fees"]))
  expect pairs.shown() == ["send_title|Send.Title", "ok|OK"]
  expect pairs.unpaired(:android, strings(["ok", "fee"])) == strings(["fee"])
}

test "several names that look alike are left unpaired" {
  var pairs = Pairs.parse("")
  pairs.add_lookalikes(strings(["log_in", "login", "pay"]), strings(["logIn", "pay", "Pay"]))
  expect pairs.shown().is_empty()
}

test "the file comes before a likeness" {
  var pairs = Pairs.parse("pay = send\nback =\n= help")
  pairs.add_lookalikes(
    strings(["pay", "send", "back", "help"]),
    strings(["pay", "send", "back", "help"]),
  )
  expect pairs.shown() == ["pay|send"]
  expect pairs.unpaired(:ios, strings(["pay", "send", "back", "help"])) == strings(["pay", "back"])
}

test "an earlier pair is kept only if it looks alike, and the file allows it" {
  earlier = [("log_in", "logIn"), ("pay", "send"), ("ok", "OK")]
  var pairs = Pairs.parse("ok =")
  pairs.keep_lookalikes(earlier.map(((android, ios)) => Pair { android, ios }))
  pairs.add_lookalikes(strings(["log_in", "login"]), strings(["logIn"]))
  expect pairs.shown() == ["log_in|logIn"]
}

test "a plural's line is apart from a string's of the same name" {
  listed = "a = b\nplural: a = b\n plural:c=plural: d\nplural = plural: d\nplural: e =\nplural: = f"
  pairs = Pairs.parse(listed)
  expect pairs.shown() == ["a|b", "plural: a|b", "plural: c|plural: d", "plural|plural: d"]
  expect pairs.unpaired(:android, [string_name("e"), plural_name("e")]) == strings(["e"])
  expect pairs.unpaired(:ios, [string_name("f"), plural_name("f")]) == strings(["f"])

  repeated = each("plural: a = z", "plural: z = b", "plural: e = z", "plural: z = f")
  expect refusal("{listed}\n{repeated}") == BadLine { line_number: 7, problem: :repeated }
}

test "a plural only looks like a plural" {
  var pairs = Pairs.parse("")
  pairs.add_lookalikes(
    [string_name("days_left"), plural_name("days_left"), plural_name("cards")],
    [plural_name("daysLeft"), string_name("DaysLeft"), string_name("cards")],
  )

  expect pairs.shown() == ["days_left|DaysLeft", "plural: days_left|daysLeft"]
}
