// Reads the times in a JSON plan, for the tests of both reports.
import json { Node }
import time { Timestamp }
import ./span { Span }

pub fn seconds(stamp: Node) -> Int { Timestamp.parse(stamp.text()).to_parts().0 }

pub fn span_of(record: Node, prefix: Str = "") -> Span {
  Span { start: seconds(record.at("{prefix}start")), end: seconds(record.at("{prefix}end")) }
}
