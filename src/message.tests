fn arguments(source: Str, platform: Platform) -> List<(Int, Kind)> {
  Message.parse(source, platform).arguments().map((position, kind) => (position, kind))
}

test "placeholders without numbers take the arguments in order" {
  expect arguments("%s sent %d, or %,.2f", :android) == [(1, :text), (2, :integer), (3, :decimal)]
  expect arguments("%@ sent %lld, or %.2f", :ios) == [(1, :text), (2, :integer), (3, :decimal)]
}

test "numbered placeholders can be reordered and repeated" {
  expect arguments("%2$d %1$s %2$02d", :android) == [(2, :integer), (1, :text)]
}

test "a percent sign isn't a placeholder" {
  expect arguments(each("100% free", "5%", "(5%), %5.", "%%s"), each(Platform.all)).is_empty()
  expect arguments("%d%%s", :android) == [(1, :integer)]
}

test "a placeholder that the other platform lacks is refused" {
  source = each("%b", "%tY", "%n", "%@", "%ld", "%<s", "%5s", "%,s", "%.2d", "%-d", "%,,d", "%0$s")
  expect Message.parse(source, :android) fails Problem.unknown_placeholder
}

test "so is one that only iOS has, or that it would misread" {
  source = each("%s", "%#@files@", "%*d", "%,d", "%.f", "%00d", "%$@", "%99999999999999999999$@")
  expect Message.parse(source, :ios) fails Problem.unknown_placeholder
}

test "a message that could crash an app is refused" {
  expect Message.parse("%@ %2$@", :ios) fails Problem.mixed_numbering
  expect Message.parse("%1$s %1$d", :android) fails Problem.mixed_kinds
  expect Message.parse("%s gets 5% back", :android) fails Problem.lone_percent
}
