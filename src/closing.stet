// Puts the members of opened objects back in their objects, going by their full names alone.

part closing_specs

import ./opening { Flat, Object, no_opened_object_is_a_field }
import ./record { Record, Value }

must only panic explicitly

// Returns the record that these fields came from. They may be from any row that a caller loads, so
// `opened` can be in any order, and can nest too deeply for a recursion.
internal fn close_objects(take fields: Record, opened: [Text]) -> Record {
  spec flat = Flat { fields: old fields, opened }

  claim if opened.is_empty() { identical(result, old fields) }
  claim every object: Object {
    if object.prefix == "" and flat.lays_out(object) { is_rebuilt(object, result) }
  }

  if opened.is_empty() { return fields }

  var builder = Builder.new(fields, opened)
  builder.put_all(fields)
  builder.close_all()
  prove every object: Object {
    if object.prefix == "" and flat.lays_out(object) { is_rebuilt(object, builder.record) }
  } by {
    prove every name: Text { not (flat.opened.has(name) and flat.fields.has(name)) } by {
      no_opened_object_is_a_field(flat, object, name)
    }

    closing_undoes_opening(builder, flat, object, none, builder.record)
  }

  builder.record
}

type Builder {
  record: Record = Map(),
  objects: Map<Text, Record> = Map(),  // The members of those that are still open, by full name.

  // Only a part of a name that has one of these sizes is looked up in `objects`. Otherwise a long
  // name that's full of dots would take quadratic time.
  name_sizes: Set<Int> = Set(),

  // By full name: all of the objects, the members of those that are closed, and each value so far.
  names: ProofOnly<SpecSet<Text>> = proof_only(SpecSet<Text>()),
  closed: ProofOnly<SpecMap<Text, Record>> = proof_only(SpecMap<Text, Record>()),
  placed: ProofOnly<SpecMap<Text, Value>> = proof_only(SpecMap<Text, Value>()),
}

// A name that's both opened and a field is taken as the field, so that its value isn't lost.
fn Builder.new(fields: Record, opened: [Text]) -> Builder {
  claim result.is_sorted_out() and result.closed.is_empty() and result.placed.is_empty()
  claim every name: Text {
    result.names.has(name) == (opened.has(name) and not fields.has(name))
  }

  var objects = Map<Text, Record>(), name_sizes = Set<Int>()
  for at, name in opened {
    invariant every other: Text {
      objects.has(other) == (opened[..at].has(other) and not fields.has(other))
    }

    invariant every other, members in objects { members.size == 0 and name_sizes.has(other.size) }

    if fields.has(name) { continue }
    objects[name] = Record()
    name_sizes.add(name.size)
  }

  Builder {
    objects,
    name_sizes,
    names: proof_only(SpecSet.of(opened).filter(name => not fields.has(name))),
  }
}

fn Builder.put_all(edit self, fields: Record) {
  proved require @is_sorted_out() and @closed.is_empty() and @placed.is_empty()

  claim @is_sorted_out() and @closed.is_empty() and identical(@names, old @names)
  claim every name: Text { identical(@placed.get(name), fields.get(name)) }

  for name, value in fields { @put(name, value) }
}

fn Builder.close_all(edit self) {
  proved require @is_sorted_out() and @closed.is_empty()

  claim @is_sorted_out() and identical(@names, old @names) and @has_written(old self)
  claim every name: Text { not @objects.has(name) }

  // An object's name is longer than those of the objects around it, so it's closed before them.
  names = @objects.keys().sorted_by(name => -name.size)
  for at, name in names {
    invariant every other: Text { @objects.has(other) == names[at..].has(other) }
    invariant every other: Text {
      if @closed.has(other) and at < names.size { other.size >= names[at].size }
    }

    @close(name)
  }
}

fn Builder.close(edit self, name: Str) {
  proved require @objects.has(name) and @is_sorted_out() and @has_closed_none_shorter(name)

  claim @is_sorted_out() and identical(@names, old @names) and @has_closed_none_shorter(name)
  claim every other: Text {
    @objects.has(other) == (other != name and (old @objects).has(other))
  }

  claim every start: Builder {
    if (old self).has_written(start) { @has_written(start) }
  }

  members = @objects.swap_remove(name) else never
  @closed = proof_only(@closed.with_entry(name, members))
  @put(name, Value.object(members))
}

fn Builder.put(edit self, name: Str, value: Value) {
  proved require @is_sorted_out() and @has_closed_none_shorter(name)

  claim @is_sorted_out() and identical(@placed, (old @placed).with_entry(name, value))
  claim identical(@names, old @names) and identical(@closed, old @closed)
  claim every other: Text { @objects.has(other) == (old @objects).has(other) }

  (parent, own_name) = @split(name)
  if parent is some(outer) { @objects[outer][own_name] = value } else { @record[own_name] = value }

  @placed = proof_only(@placed.with_entry(name, value))
  prove is_direct(@names, prefix_of(parent), own_name)
  prove every other: Text?, in_other: Text { @is_right_at(other, in_other) } by {
    if @contents(other) is not none
        and is_direct(@names, prefix_of(other), in_other)
        and prefix_of(other) + in_other == name {
      a_name_has_one_parent(@names, parent, own_name, other, in_other)
    }
  }
}

// Cuts a full name into that of the innermost open object around it, if any, and its own name. That
// needn't be at the last dot, since a member's own name may have some.
fn Builder.split(self, name: Str) -> (Text?, Text) {
  proved require every other, _ in @objects { @name_sizes.has(other.size) }

  claim prefix_of(result.0) + result.1 == name
  claim if result.0 is some(parent) { @objects.has(parent) }
  claim every other, _ in @objects {
    if name.starts_with(other + ".") { other.size < prefix_of(result.0).size }
  }

  for at in reverse 0..name.size {
    if name[at] == '.' and @name_sizes.has(at) and @objects.has(name[..at]) {
      return (name[..at], name[at + 1..])
    }
  }

  (none, name)
}
