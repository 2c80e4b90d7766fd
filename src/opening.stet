// Opens a record's objects, so that each of their members is a field under its full name.

part opening_specs

import ./policy { Depth, Policy }
import ./record { Record, Value }

must only panic explicitly

// A record's fields and its opened objects, by full name and in the record's order. `unopened` has
// the fields that are objects which the policy would have opened, if the record had allowed it.
pub data Flat { fields: Record = Map(), opened: List<Text> = [], unopened: List<Text> = [] }

pub fn open_objects(policy: Policy, record: Record) -> Flat {
  claim result.lays_out(Object.of(policy, record))
  claim every name in result.opened { not result.fields.has(name) }

  var flat = Flat {}
  flat.add(policy, "", record, policy.depth)
  prove every name in flat.opened { not flat.fields.has(name) } by {
    no_opened_object_is_a_field(flat, Object.of(policy, record), name)
  }

  flat
}

// Adds the members of a record or an opened object, whose full names begin with `prefix`.
fn Flat.add(edit self, policy: Policy, prefix: Str, members: Record, levels: Depth) {
  spec object = Object { policy, prefix, members, levels }

  proved require every other: Text {
    if other.starts_with(prefix) { not @has(other) }
  }

  decreases levels

  claim @lays_out(object)
  claim every other: Text { other.starts_with(prefix) or @agrees_on(old self, other) }

  dotted = DottedNames.of(members)
  for name, value in members {
    invariant every other: Text {
      @agrees_on(old self, other)
        or any done, _ in members { not _rest.has(done) and object.covers(done, other) }
    }

    spec before = self
    proof members_never_clash(object, name)
    proof only_dotted_names_clash(dotted, members, name)
    prove identical(members.get(name), some(value))

    full_name = prefix + name
    may_open = levels > 0 and policy.may_open(full_name)
    if may_open
        and not dotted.has_prefix(name + ".")
        and value.members() is some(inner)
        and not inner.is_empty() {
      @opened.push(full_name)
      @add(policy, full_name + ".", inner, levels - 1)
    } else {
      if may_open and value.has_members() { @unopened.push(full_name) }
      @fields[full_name] = value
    }

    proof placing_a_member_keeps_the_others(before, self, object, name)
  }
}

// The names in one object that have a dot. They're sorted so that a wide object doesn't take
// quadratic time.
type DottedNames { sorted: List<Text> }
  claim every j in 0..@sorted.size {
    every i in 0..j { @sorted[i] <= @sorted[j] }
  }

fn DottedNames.of(object: Record) -> DottedNames {
  claim every name: Text {
    result.sorted.has(name) == (object.has(name) and name.has('.'))
  }

  DottedNames { sorted: object.keys().filter(name => name.has('.')).sorted() }
}

fn DottedNames.has_prefix(self, prefix: Str) -> Bool {
  claim result == any name in @sorted { name.starts_with(prefix) }

  at = @sorted.partition_point(name => name < prefix)
  at < @sorted.size and @sorted[at].starts_with(prefix)
}
