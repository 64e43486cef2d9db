// The wording that both apps last shared in one language. It's recorded for a pair and not for a
// name, so an entry that gets a new partner starts with no history.
import json { Json }
import ./platform { Both }

pub data Agreed { wordings: Map<Both<Text>, Text> = Map() }

data Row { android: Text, ios: Text, wording: Text }
data Saved { pairs: List<Row> }
Saved is Json { is_saved = true }

pub data Damaged { reason: Text }

pub fn Agreed.parse(file: [u8]) -> Agreed {
  saved = json.decode_saved<Saved>(file) catch e { fail Damaged { reason: "{e}" } }
  var agreed = Agreed {}
  for row in saved.pairs {
    pair = Both { android: row.android, ios: row.ios }
    if agreed.wordings.has(pair) { fail Damaged { reason: "it lists {row.android} twice" } }
    agreed.wordings[pair] = row.wording
  }

  agreed
}

// The rows are sorted, so that two branches' records are easy to merge.
pub fn Agreed.file(self) -> Text {
  var rows = @wordings.map((pair, wording) => Row { android: pair.android, ios: pair.ios, wording })
  rows.sort_by(row => row.android[..])
  "{json.pretty(json.encode(Saved { pairs: rows }))}\n"
}
