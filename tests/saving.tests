// What the caller's `save` is given, and what happens if it fails.

import accrete { Accepted, Policy, Rejected, Schema }
import ./helpers { NotSaved }

test "a rejected record never reaches the caller's table" {
  var schema = Schema.new(Policy { sightings: 1, quota: 1, max_overflow: 0 })
  var saved = List<Accepted>()

  // Saving it would have added a column for a.
  record = accrete.parse_record(`{"a":1,"b":2}`)
  expect schema.accept_with("web", record, each => saved.push(each)) fails Rejected { .. }
  expect saved.is_empty()
}

test "if the caller can't make a change, it's asked for again with the next record" {
  var schema = Schema.new(Policy { sightings: 1, quota: 1 })
  record = accrete.parse_record(`{"n":1}`)
  expect schema.accept_with("web", record, _ => fail NotSaved {}) fails NotSaved {}
  expect schema.columns.is_empty() and schema.quota_left("web") == 1

  var saved = List<Accepted>()
  accepted = schema.accept_with("web", record, each => saved.push(each))
  expect saved == [accepted] and accepted.changes["n"] == :add(:int32)
}
