// The wording that both apps last shared in one language. It's recorded for a pair and not for a
// name, so an entry that gets a new partner starts with no history.
import json { Json }
import ./content { Wording }
import ./name { EntryKind, Pair }

pub type LastAgreed =
  | wording(Wording)
  | unknown  // A run was interrupted while it copied the pair, so either side could be the newer.

pub data Agreed { wordings: Map<Pair, LastAgreed> = Map() }

// A string's row has `wording`, and a plural's has its forms.
data Row {
  kind: EntryKind = :string,
  android: Text,
  ios: Text,
  wording: Text? = none,
  one: Text? = none,
  other: Text? = none,
}

Row is Json { omits_defaults = true }

data Saved { pairs: List<Row> }
Saved is Json { is_saved = true }

pub data Damaged { reason: Text }

spec fn Row.pair(self) -> Pair { Pair { kind: @kind, android: @android, ios: @ios } }

fn Row.agreed(self) -> LastAgreed {
  if @other is some(other) { return :wording(:plural(@one, other)) }
  if @wording is some(text) { :wording(:string(text)) } else { :unknown }
}

fn Row.of(pair: Pair, agreed: LastAgreed) -> Row {
  row = Row { kind: pair.kind, android: pair.android, ios: pair.ios }
  match agreed {
    :wording(:string(wording)) => Row { ..row, wording }
    :wording(:plural(one, other)) => Row { ..row, one, other }
    :unknown => row
  }
}

// Whether the rows have each pair on record once, with its wording, and nothing else.
spec fn Agreed.is_listed_by(self, rows: [Row]) -> Bool {
  rows.all_distinct(row => row.pair())
    and (every row in rows { @wordings.get(row.pair()) == row.agreed() })
    and every pair, _ in @wordings { rows.any(row => row.pair() == pair) }
}

spec fn holds(file: [u8], saved: Saved) -> Bool {
  is_utf8(json.unmarked(file)) and json.means_as_saved(json.unmarked(file), saved)
}

pub spec fn Agreed.is_saved_in(self, file: [u8]) -> Bool {
  any saved: Saved { holds(file, saved) and @is_listed_by(saved.pairs) }
}

pub fn Agreed.parse(file: [u8]) -> Agreed {
  // The next run gets just the record that was saved.
  claim every record: Agreed {
    if record.is_saved_in(file) { succeeds and result == record }
  }

  saved = json.decode_saved<Saved>(file) catch e { fail Damaged { reason: "{e}" } }

  Agreed.of_rows(saved.pairs)
}

fn Agreed.of_rows(rows: [Row]) -> Agreed {
  claim if rows.all_distinct(row => row.pair()) { succeeds }
  claim if succeeds { result.is_listed_by(rows) }

  var agreed = Agreed {}
  for at, row in rows {
    invariant agreed.is_listed_by(rows[..at])

    pair = Pair { kind: row.kind, android: row.android, ios: row.ios }
    if agreed.wordings.has(pair) {
      fail Damaged { reason: "it lists {row.kind.prefix}{row.android} twice" }
    }

    agreed.wordings[pair] = row.agreed()
  }

  agreed
}

// The rows are sorted, so that two branches' records are easy to merge.
pub fn Agreed.file(self) -> Text {
  claim @is_saved_in(result)

  var rows = @wordings.map((pair, agreed) => Row.of(pair, agreed))
  rows.sort_by(row => (Int(row.kind), row.android[..]))
  prove @is_listed_by(rows)
  saved = Saved { pairs: rows }
  file = "{json.pretty(json.encode(saved))}\n"
  file
}
