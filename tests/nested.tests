// Records whose objects are opened, from their arrival to a row that's stored and loaded again.

import accrete { Accepted, Policy, Rejected, Row, Schema, Value }
import ./helpers { changes, eager, expect_rebuilt, send }
import ./saved_row { reloaded }

fn send_first(policy: Policy, text: Str) -> Accepted {
  var schema = Schema.new(policy)
  send(edit schema, text)
}

const event = `{"id":1,"ctx":{"ip":"x","os":{"name":"iOS"},"tags":[{"k":1}],"extra":{}}}`

test "objects are opened down to `depth`, but not lists or empty objects" {
  closed = send_first(eager, event)
  expect changes(closed) == "id as int32, ctx as json" and closed.row.opened == []

  expect changes(send_first(Policy { ..eager, depth: 1 }, event))
    == "id as int32, ctx.ip as text, ctx.os as json, ctx.tags as json, ctx.extra as json"

  deep = send_first(Policy { ..eager, depth: each(2, 16) }, event)
  expect changes(deep)
    == "id as int32, ctx.ip as text, ctx.os.name as text, ctx.tags as json, ctx.extra as json"
  expect accrete.encode_opened(deep.row.opened) == `["ctx","ctx.os"]`
  expect deep.row.get("ctx.os.name") == :text("iOS")
  expect deep.row.get("ctx.os") == Value.parse(`{"name":"iOS"}`)
}

test "an object whose full name is in `whole` isn't opened, and nor is anything inside it" {
  deep = Policy { ..eager, depth: 2 }
  expect send_first(Policy { ..deep, whole: Set.of(["ctx.os"]) }, event)
    == send_first(Policy { ..eager, depth: 1 }, event)
  expect send_first(Policy { ..deep, whole: Set.of(["ctx"]) }, event) == send_first(eager, event)
  expect send_first(Policy { ..deep, whole: Set.of(["os"]) }, event) == send_first(deep, event)
}

test "a member and a field with its full name are the same field" {
  var schema = Schema.new(Policy { ..eager, sightings: 2, depth: 1 })
  expect send(edit schema, `{"a.b":1}`).reasons["a.b"] == :unfamiliar
  expect changes(send(edit schema, `{"a":{"b":2}}`)) == "a.b as int32"
  expect send(edit schema, `{"a":{"b":0.5}}`).reasons["a.b"] == :too_wide
  expect changes(send(edit schema, `{"a.b":1.5}`)) == "a.b to float64"

  last = send(edit schema, `{"a":{"b":"x","c":null}}`)
  expect last.reasons == Map.of_pairs([("a.b", :conflict), ("a.c", :untyped)])
  expect last.row.cells.is_empty() and last.row.opened == ["a"]
  expect accrete.encode_record(last.row.overflow) == `{"a.b":"x","a.c":null}`
}

test "an object isn't opened if a name beside it begins with its own and a dot" {
  var schema = Schema.new(Policy { ..eager, depth: 2 })
  first = send(edit schema, `{"a":{"b":1},"a.c":2,"h":{"http.method":"GET","x":{"y":1},"x.y":2}}`)
  expect first.row.opened == ["h"] and first.row.cells["h.x.y"] == :int32(2)
  expect changes(first)
    == "a as json, a.c as int32, h.http.method as text, h.x as json, h.x.y as int32"

  second = send(edit schema, `{"":{"":1}}`)
  expect second.row.opened == [""] and changes(second) == ". as int32"
}

test "the answer names an object whose members miss their columns" {
  var schema = Schema.new(Policy { sightings: 3, quota: 9, depth: 1 })
  for _ in 0..3 {
    expect send(edit schema, `{"service":{"name":"x"}}`).unopened == []
  }

  expect schema.columns.keys() == ["service.name"]

  for sent in 1..=4 {
    accepted = send(edit schema, `{"service":{"name":"x"},"service.version":"1"}`)
    expect accepted.unopened == ["service"] and not accepted.row.cells.has("service.name")
    expect accepted.reasons.is_empty() == (sent >= 3)
  }
}

test "`unopened` has just the objects that the policy would have opened" {
  text = `{"service":{"name":"x","o":{"k":1},"o.k":2},"service.version":"1",`
    + `"h":{"x":{"y":1},"x.y":2},"w":{"k":1},"w.k":1,"e":{},"e.k":1}`
  policy = Policy { ..eager, depth: 2, whole: Set.of(["w"]) }
  accepted = send_first(policy, text)
  expect accepted.row.opened == ["h"] and accepted.unopened == ["service", "h.x"]
  expect send_first(Policy { ..policy, depth: 1 }, text).unopened == ["service"]
  expect send_first(Policy { ..policy, depth: 0 }, text).unopened == []
  expect send_first(Policy { ..policy, max_name: 7 }, text).unopened == ["h.x"]

  // Nothing that's inside a whole object or a list has a full name.
  inside = `{"w":{"a":{"k":1},"a.k":1},"list":[{"a":{"k":1},"a.k":1}],"list.k":1}`
  expect send_first(policy, inside).unopened == []
  expect send_first(policy, `{"e": { } ,"e.k":1,"f": { "k" : 1 } ,"f.k":1}`).unopened == ["f"]
}

test "members count toward the quota and max_overflow, and their object doesn't" {
  text = `{"p":{"x":1,"y":2,"z":3},"q":4}`
  policy = Policy { ..eager, quota: 2, depth: 1 }
  accepted = send_first(policy, text)
  expect changes(accepted) == "p.x as int32, p.y as int32"
  expect accepted.reasons == Map.of_pairs([("p.z", :over_quota), ("q", :over_quota)])

  var strict = Schema.new(Policy { ..policy, max_overflow: 1 })
  expect send(edit strict, text) fails Rejected { overflow: 2, max_overflow: 1 }
  expect strict.columns.is_empty() and strict.quota_left("web") == 2
  expect strict.sightings("web", "p.z", :int32) == 0

  var patient = Schema.new(Policy { sightings: 3, quota: 4, max_overflow: 0, depth: 1 })
  for _ in 0..2 { expect changes(send(edit patient, text)) == "" }
  expect patient.sightings("web", "p.z", :int32) == 2 and patient.sightings("web", "p", :json) == 0
  expect changes(send(edit patient, text)) == "p.x as int32, p.y as int32, p.z as int32, q as int32"
}

test "max_name goes by full names, and an opened object's is shorter" {
  policy = Policy { ..eager, depth: 1, max_name: 4 }
  accepted = send_first(policy, `{"ab":{"c":1,"de":2},"wxyz":{"k":1},"vwxyz":{"k":1}}`)
  expect accepted.row.opened == ["ab"] and changes(accepted) == "ab.c as int32, wxyz as json"
  expect accepted.reasons == Map.of_pairs([("ab.de", :long_name), ("vwxyz", :long_name)])

  deeper = send_first(Policy { ..policy, depth: 2 }, `{"a":{"b":{"":1},"é":{"":1}}}`)
  expect changes(deeper) == "a.b. as int32, a.é as json"
}

test "a restart may change `depth`, and keeps the old columns and rows" {
  texts = [`{"a":{"b":1}}`, `{"a.b":2}`, `{"a":{"b":3}}`, `{"a":[3]}`]
  var schema = Schema.new(eager)
  first = send(edit schema, texts[0])
  second = send(edit schema, texts[1])
  expect changes(first) == "a as json" and changes(second) == "a.b as int32"

  schema = Schema.new(Policy { ..eager, depth: 1 }, schema.columns)
  expect schema.quota_left("web") == 7
  third = send(edit schema, texts[2])
  expect third.row.opened == ["a"] and third.row.cells["a.b"] == :int32(3) and changes(third) == ""
  fourth = send(edit schema, texts[3])
  expect fourth.row.cells.keys() == ["a"]

  schema = Schema.new(eager, schema.columns)
  for at, accepted in [first, second, third, fourth] {
    expect_rebuilt(schema, accepted.row, texts[at])
  }

  expect not schema.is_valid(Row { ..fourth.row, opened: ["a"] })
}

fn repeated_name_in(lists: Size) -> Text { "[".repeat(lists) + `{"k":1,"k":2}` + "]".repeat(lists) }

test "an object isn't opened if a member's value can't be read by itself" {
  policy = Policy { ..eager, depth: 1 }
  closed = send_first(policy, `{"a":{"b":` + repeated_name_in(98) + `}}`)
  expect closed.row.opened == [] and changes(closed) == "a as json" and closed.unopened == ["a"]

  opened = send_first(policy, `{"a":{"b":` + repeated_name_in(99) + `}}`)
  expect opened.row.opened == ["a"] and changes(opened) == "a.b as json" and opened.unopened == []
}

// This compares the text itself, since `json.normalize` would drop one of the two values.
test "a name that's repeated very deep comes back as it was written" {
  lists = each(97, 98, 99)
  text = `{"a":{"b":{"c":` + repeated_name_in(lists) + `}}}`
  row = send_first(Policy { ..eager, quota: each(0, 9), depth: 2 }, text).row
  expect row.opened.size == lists - 97
  expect accrete.encode_record(reloaded(row).rebuild()) == text
}

test "a member's number isn't rounded, and its zero keeps its sign" {
  number = each("-0.0", "1e+400", "0.10000000000000001", "1e+99999999999999999999")
  text = `{"a":{"n":` + number + `}}`
  row = send_first(Policy { ..eager, depth: 1 }, text).row
  expect row.opened == ["a"] and accrete.encode_record(reloaded(row).rebuild()) == text
}

test "spaces and escapes make no difference to what's opened" {
  text = `{ "a" : { "\u0062" : { "\"" : 1 } } , "c" : { "d" : 1 } , "c\u002ed" : 2 }`
  expect send_first(Policy { ..eager, depth: 2 }, text).row.opened == ["a", "a.b"]
}

test "at most 16 levels are opened" {
  row = send_first(Policy { ..eager, depth: 16 }, `{"k":`.repeat(20) + "1" + `}`.repeat(20)).row
  expect row.opened.size == 16 and row.cells.keys() == ["k.".repeat(16) + "k"]
}
