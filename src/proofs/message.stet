part of message

proof fn a_run_is_literal(run: [u8], rest: [u8]) {
  require not run.has('%')
  claim every platform: Platform, next: Int {
    items_from(run + rest, platform, next) == literal(run) + items_from(rest, platform, next)
  }

  if run.size > 0 { a_run_is_literal(run[1..], rest) }
}

proof fn a_conversion_is_known(platform: Platform, kind: Kind, conversion: Str) {
  require conversions(platform, kind).has(conversion)
  claim conversion_at(conversion, platform) == some((kind, conversion.size))
}
