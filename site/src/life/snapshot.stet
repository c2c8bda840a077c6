// The two forests as text, so that they can be kept from one visit to the next.
import crc
import json { Json }
import ./comparison { Comparison }
import ./forest { Forest }

// How much of the next tick has passed.
pub type Fraction = F64 where 0.0 <= it < 1.0

pub data Snapshot { forests: Comparison, fraction: Fraction = 0.0, is_paused: Bool = false }

Snapshot is Json {
  is_saved = true
  version = 2

  fn upgrade(take old: OneForest) -> Snapshot {
    Snapshot { forests: Comparison(old.forest), fraction: old.fraction, is_paused: old.is_paused }
  }
}

// What the page kept before it had a forest left alone.
data OneForest { forest: Forest, fraction: Fraction = 0.0, is_paused: Bool = false }
OneForest is Json

pub fn Snapshot.write(self) -> Text { with_checksum(json.encode(self)) }

// Returns none if the text has been damaged, or has a forest that breaks one of its types' claims,
// as it does if its eggs don't add up.
pub fn read(text: Str) -> Snapshot? {
  (checksum, some(body)) = text.cut(' ') else return none
  if checksum.to_int() != Int(crc.crc32(0, body)) { return none }
  json.try_decode<Snapshot>(body)
}

// The claims don't cover every number, and a wrong id or tick could stop the forest at each visit.
fn with_checksum(body: Str) -> Text { "{crc.crc32(0, body)} {body}" }

// Both forests read back from JSON as they were, with every egg, find, errand, night and mark.
pub proof fn forests_read_back(forests: Comparison, text: Str) {
  claim if json.spells(text, forests) and json.try_decode<Comparison>(text) returns again {
    json.is_copy(again, forests)
  }
}
