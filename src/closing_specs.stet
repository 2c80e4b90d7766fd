// What it means to rebuild a record, and why closing its objects does that.

part of closing

// `rebuilt` has just the object's names. Each field has the value that was sent, and each opened
// object is written from its own members, which are rebuilt in the same way.
pub spec fn is_rebuilt(object: Object, rebuilt: Record) -> Bool {
  decreases max(object.levels, 0)

  every name: Text {
    if object.open(name) is some(inner) {
      any members: Record {
        is_written(rebuilt.get(name), members) and is_rebuilt(inner, members)
      }
    } else {
      identical(rebuilt.get(name), object.members.get(name))
    }
  }
}

pub spec fn is_written(value: Value?, members: Record) -> Bool {
  opaque

  identical(value, some(Value.object(members)))
}

spec fn prefix_of(parent: Text?) -> Text {
  if parent is some(name) { name + "." } else { "" }
}

// The members that have been put in an object so far, or in the record if there's no parent.
spec fn Builder.contents(self, parent: Text?) -> Record? {
  if parent is some(name) { @objects.get(name) else @closed.get(name) } else { @record }
}

// No object lies between the prefix and this member.
spec fn is_direct(objects: SpecSet<Text>, prefix: Str, own_name: Str) -> Bool {
  every other: Text {
    not (objects.has(other)
      and other.size >= prefix.size
      and (prefix + own_name).starts_with(other + "."))
  }
}

// Each value that was put is in the innermost object that its name is inside, and nowhere else.
spec fn Builder.is_sorted_out(self) -> Bool {
  (every name: Text {
    @names.has(name) == (@objects.has(name) or @closed.has(name))
  })
    and (every name, _ in @objects { @name_sizes.has(name.size) and not @closed.has(name) })
    and every parent: Text?, own_name: Text { @is_right_at(parent, own_name) }
}

spec fn Builder.is_right_at(self, parent: Text?, own_name: Str) -> Bool {
  prefix = prefix_of(parent)
  members = @contents(parent) else return true
  identical(
    members.get(own_name),
    if is_direct(@names, prefix, own_name) { @placed.get(prefix + own_name) } else { none },
  )
}

// Since `start`, each closed object has been put, and nothing else.
spec fn Builder.has_written(self, start: Builder) -> Bool {
  every name: Text {
    if @closed.get(name) is some(members) {
      is_written(@placed.get(name), members)
    } else {
      identical(@placed.get(name), start.placed.get(name))
    }
  }
}

// If so, the object that this name belongs in is still open.
spec fn Builder.has_closed_none_shorter(self, name: Str) -> Bool {
  every other: Text {
    if @closed.has(other) { other.size >= name.size }
  }
}

// A full name can be cut into an object's prefix and a direct member's name in only one way.
proof fn a_name_has_one_parent(objects: SpecSet<Text>, a: Text?, in_a: Text, b: Text?, in_b: Text) {
  require if a is some(name) { objects.has(name) }
  require if b is some(name) { objects.has(name) }
  require is_direct(objects, prefix_of(a), in_a) and is_direct(objects, prefix_of(b), in_b)
  require prefix_of(a) + in_a == prefix_of(b) + in_b

  claim a == b and in_a == in_b
}

// This is why an object isn't opened if a name beside it begins with its own and a dot.
proof fn members_are_the_direct_names(
  flat: Flat,
  objects: SpecSet<Text>,
  object: Object,
  own_name: Text,
) {
  require flat.lays_out(object)
  require every name: Text { objects.has(name) == flat.opened.has(name) }

  claim object.members.has(own_name)
    == (flat.has(object.prefix + own_name) and is_direct(objects, object.prefix, own_name))

  full_name = object.prefix + own_name
  if object.members.has(own_name) {
    prove every other: Text {
      if objects.has(other) and other.size >= object.prefix.size {
        not full_name.starts_with(other + ".")
      }
    } by {
      if full_name.starts_with(other + ".") {
        prove every member, _ in object.members { not object.covers(member, other) }
      }
    }
  } else if flat.has(full_name) {
    prove every member, _ in object.members {
      if object.covers(member, full_name) { not is_direct(objects, object.prefix, own_name) }
    }
  }
}

// Every field has been put, and so has every object, with all of its members.
spec fn Builder.has_finished(self, flat: Flat) -> Bool {
  @is_sorted_out() and every name: Text {
    @names.has(name) == flat.opened.has(name)
      and not @objects.has(name)
      and if @closed.get(name) is some(members) {
        is_written(@placed.get(name), members)
      } else {
        identical(@placed.get(name), flat.fields.get(name))
      }
  }
}

proof fn closing_undoes_opening(
  builder: Builder,
  flat: Flat,
  object: Object,
  parent: Text?,
  rebuilt: Record,
) {
  require builder.has_finished(flat) and flat.lays_out(object)
  require object.prefix == prefix_of(parent) and identical(builder.contents(parent), some(rebuilt))
  decreases max(object.levels, 0)

  claim is_rebuilt(object, rebuilt)

  prove every name: Text {
    if object.open(name) is some(inner) {
      any members: Record {
        is_written(rebuilt.get(name), members) and is_rebuilt(inner, members)
      }
    } else {
      identical(rebuilt.get(name), object.members.get(name))
    }
  } by {
    members_are_the_direct_names(flat, builder.names, object, name)
    if object.members.has(name) { prove flat.has_member(object, name) }
    if object.open(name) is some(inner) {
      prove builder.closed.has(object.prefix + name)
      if builder.closed.get(object.prefix + name) is some(members) {
        closing_undoes_opening(builder, flat, inner, object.prefix + name, members)
      }
    }
  }
}
