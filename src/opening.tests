// Compares opening and rebuilding with a plain model of the rules, on trees whose names clash.

import json
import random
import ./record { encode_record, parse_record }
import ./row { Row }
import ./schema { Schema }

type Tree = leaf(Text) | object(List<Member>)
data Member { name: Text, tree: Tree }

fn Tree.json(self) -> Text {
  match self {
    :leaf(text) => text
    :object(members) => {
      parts = members.map(member => "{json.quote(member.name)}:{member.tree.json()}")
      "\{{parts.join(",")}\}"
    }
  }
}

// These go by full names. Being lists, they'd show a name that was used twice.
data Expected { fields: List<Member> = [], opened: List<Member> = [], unopened: List<Text> = [] }

fn Expected.walk(edit self, policy: Policy, path: [Text], members: [Member]) {
  for member in members {
    inner_path = path + [member.name]
    named = Member { ..member, name: inner_path.join(".") }
    if member.tree is :object(inner)
        and inner_path.size <= policy.depth
        and inner.size > 0
        and not policy.whole.has(named.name)
        and named.name.size < policy.max_name {
      if members.any(other => other.name.starts_with("{member.name}.")) {
        @unopened.push(named.name)
        @fields.push(named)
      } else {
        @opened.push(named)
        @walk(policy, inner_path, inner)
      }
    } else {
      @fields.push(named)
    }
  }
}

// A dot sorts between - and /.
const names = [
  "", ".", "..", "a", "a.", ".a", "a.a", "a..a", "a.a.a", "a-.", "a/.", "aa", "é", "é.\"",
]

const leaves = ["1", "2.50", "null", `"{}"`, "[]", `[{"a":1}]`]

fn random_members(edit rng: random.Rng, levels: Int) -> List<Member> {
  chosen = Set.of(List.filled_by(rng.below(6), _ => Text(names[rng.below(names.size)])))
  chosen.map(name => Member { name, tree: random_tree(edit rng, levels - 1) })
}

fn random_tree(edit rng: random.Rng, levels: Int) -> Tree {
  if levels == 0 or rng.below(3) == 0 { return :leaf(leaves[rng.below(leaves.size)]) }
  :object(random_members(edit rng, levels))
}

// The full names that a query would look under, going by the policy and not by what's beside them.
fn queried_names(policy: Policy, prefix: Str, members: [Member], levels: Int) -> List<Text> {
  members.flat_map(member => {
    name = prefix + member.name
    if member.tree is :object(inner)
        and inner.size > 0
        and levels > 0
        and not policy.whole.has(name)
        and name.size < policy.max_name {
      return queried_names(policy, name + ".", inner, levels - 1)
    }

    [name]
  })
}

fn check_tree(seed: Size) -> Expected {
  var rng = random.new(seed), expected = Expected {}
  policy = Policy {
    sightings: 1,
    quota: 0,
    depth: rng.below(5),
    whole: Set.of(List.filled_by(rng.below(3), _ => Text(names[rng.below(names.size)]))),
    max_name: 1 + rng.below(16),
  }

  members = random_members(edit rng, 5)
  expected.walk(policy, [], members)
  text = Tree.object(members).json()
  flat = open_objects(policy, parse_record(text))
  expect flat.opened == expected.opened.map(member => member.name)
  expect flat.fields.keys() == expected.fields.map(member => member.name)
  expect flat.fields.values() == expected.fields.map(member => Value.parse(member.tree.json()))

  row = Row { overflow: flat.fields, opened: flat.opened }
  expect json.normalize(encode_record(row.rebuild())) == json.normalize(text)
  for member in expected.fields + expected.opened {
    expect row.get(member.name) is some(value)
      and json.normalize(value.json()) == json.normalize(member.tree.json())
  }

  // A value is where a query would look for it, or else the caller is told what it's inside.
  answer = Schema.new(policy).examine("web", parse_record(text))
  for name in queried_names(policy, "", members, policy.depth) {
    expect answer.row.overflow.has(name)
      or answer.unopened.any(each => name.starts_with(each + "."))
  }

  expect answer.unopened == expected.unopened
  expected
}

test "a tree is opened as the rules say, and rebuilt as the same tree" {
  trees = List.filled_by(2000, seed => check_tree(seed))
  expect trees.count(tree => tree.opened.size >= 3) > 400
  expect trees.count(tree => tree.unopened.size >= 2) > 75
}
