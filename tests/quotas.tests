// How many columns a source may add, before and after a restart.

import accrete { Column, Policy, QuotaTooLow, Schema }
import ./helpers { changes, eager, send }

test "a record can use up a quota, and its other new fields go to the overflow" {
  var schema = Schema.new(Policy { sightings: 1, quota: 2 })
  accepted = send(edit schema, `{"a":1,"b":2,"c":3}`)
  expect accepted.changes.keys() == ["a", "b"] and accepted.reasons["c"] == :over_quota
  expect schema.quota_left("web") == 0 and schema.quota_left("app") == 2
}

test "a source with no quota can still use and widen the columns that others add" {
  var schema = Schema.new(Policy { sightings: 1, quota: 0, quotas: Map.of_pairs([("app", 1)]) })
  expect send(edit schema, `{"n":1}`).reasons["n"] == :over_quota
  expect send(edit schema, `{"n":1}`, "app").changes["n"] == :add(:int32)
  expect send(edit schema, `{"n":1.5}`).changes["n"] == :widen(:float64)
  expect schema.columns["n"] == Column { column_type: :float64, added_by: "app" }
}

test "a restart doesn't refill a quota, and can't set one below what's been used" {
  var schema = Schema.new(Policy { sightings: 1, quota: 2 })
  accepted = send(edit schema, `{"a":1,"b":2}`)
  restarted = Schema.new(schema.policy, schema.columns)
  expect restarted.quota_left("web") == 0 and restarted.is_valid(accepted.row)
  expect Schema.new(Policy { ..schema.policy, quota: 5 }, schema.columns).quota_left("web") == 3
  expect Schema.new(Policy { ..schema.policy, quota: 1 }, schema.columns) fails QuotaTooLow {
    source: "web",
  }
}

test "a restart needs quota for the columns of a source that was forgotten" {
  policy = Policy { ..eager, quota: 0 }
  var schema = Schema.new(Policy { ..policy, quotas: Map.of_pairs([("trial", 5)]) })
  expect changes(send(edit schema, `{"x":1}`, "trial")) == "x as int32"
  schema.forget_source("trial")

  lowered = Policy { ..policy, quotas: Map.of_pairs([("trial", 1)]) }
  expect Schema.new(lowered, schema.columns).quota_left("trial") == 0

  expect Schema.new(policy, schema.columns) fails QuotaTooLow { source: "trial" }
  _ = Schema.new(policy, schema.columns) catch refusal {
    expect "{refusal}" == `"trial" has already added more columns than its quota allows`
  }
}
