// Opens a record's objects, so that each of their members is a field under its full name.

import ./policy { Policy }
import ./record { Record, Value }

must only panic explicitly

// A record's fields and its opened objects, by full name and in the record's order.
pub data Flat { fields: Record = Map(), opened: List<Text> = [] }

pub fn open_objects(policy: Policy, record: Record) -> Flat {
  var flat = Flat {}
  flat.add(policy, "", record, policy.depth)
  flat
}

// Adds the members of a record or an opened object, whose full names begin with `prefix`.
fn Flat.add(edit self, policy: Policy, prefix: Str, object: Record, levels: Size) {
  dotted = DottedNames.of(object)
  for name, value in object {
    full_name = prefix + name
    if levels > 0
        and policy.may_open(full_name)
        and not dotted.has_prefix(name + ".")
        and value.members() is some(members)
        and not members.is_empty() {
      @opened.push(full_name)
      @add(policy, full_name + ".", members, levels - 1)
    } else {
      @fields[full_name] = value
    }
  }
}

// The names in one object that have a dot. They're sorted so that a wide object doesn't take
// quadratic time.
type DottedNames { sorted: List<Text> }

fn DottedNames.of(object: Record) -> DottedNames {
  DottedNames { sorted: object.keys().filter(name => name.has('.')).sorted() }
}

fn DottedNames.has_prefix(self, prefix: Str) -> Bool {
  at = @sorted.partition_point(name => name < prefix)
  at < @sorted.size and @sorted[at].starts_with(prefix)
}
