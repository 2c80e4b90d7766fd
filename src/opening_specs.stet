// The rules for opening objects, as claims state them, and the lemmas that prove them.

part of opening

// A record's fields, once its objects have been opened.
pub spec fn fields_of(policy: Policy, record: Record) -> Record {
  opaque

  if policy.depth == 0 { record } else { open_objects(policy, record).fields }
}

// A record, or an object that's opened in it. Its members' full names begin with `prefix`, and
// `levels` more levels may be opened.
pub spec data Object { policy: Policy, prefix: Text, members: Record, levels: Int }

pub spec fn Object.of(policy: Policy, record: Record) -> Object {
  Object { policy, prefix: "", members: record, levels: policy.depth }
}

pub spec fn members_of(value: Value) -> Record? {
  opaque

  value.members()
}

// A member as an opened object, or none if it's a field.
pub spec fn Object.open(self, name: Str) -> Object? {
  claim if result is some(inner) { 0 <= inner.levels < @levels }

  members = try members_of(try @members.get(name))
  full_name = @prefix + name
  if @levels <= 0 or members.size == 0 { return none }
  if @policy.whole.has(full_name) or full_name.size >= @policy.max_name { return none }
  if any other, _ in @members { other.starts_with(name + ".") } { return none }
  Object { policy: @policy, prefix: full_name + ".", members, levels: @levels - 1 }
}

// A full name is that of this member, or of something that's inside it once it's opened.
pub spec fn Object.covers(self, member: Str, full_name: Str) -> Bool {
  full_name == @prefix + member
    or (@open(member) is not none and full_name.starts_with(@prefix + member + "."))
}

// The names that begin with the object's prefix are just those that the rules give it.
pub spec fn Flat.lays_out(self, object: Object) -> Bool {
  decreases (max(object.levels, 0), 1)

  (every name, _ in object.members { @has_member(object, name) }) and every other: Text {
    if @has(other) and other.starts_with(object.prefix) {
      any name, _ in object.members { object.covers(name, other) }
    }
  }
}

// A member is either opened or a field with its own value, and never both.
pub spec fn Flat.has_member(self, object: Object, name: Str) -> Bool {
  decreases (max(object.levels, 0), 0)

  full_name = object.prefix + name
  if object.open(name) is some(inner) {
    @opened.has(full_name) and not @fields.has(full_name) and @lays_out(inner)
  } else {
    not @opened.has(full_name) and identical(@fields.get(full_name), object.members.get(name))
  }
}

pub spec fn Flat.has(self, name: Str) -> Bool { @fields.has(name) or @opened.has(name) }

pub spec fn Flat.agrees_on(self, other: Flat, name: Str) -> Bool {
  identical(@fields.get(name), other.fields.get(name))
    and @opened.has(name) == other.opened.has(name)
}

pub proof fn layout_ignores_other_names(a: Flat, b: Flat, object: Object) {
  require a.lays_out(object)
  require every other: Text {
    if other.starts_with(object.prefix) { a.agrees_on(b, other) }
  }

  decreases (max(object.levels, 0), 1)

  claim b.lays_out(object)

  prove every name, _ in object.members { b.has_member(object, name) } by {
    member_ignores_other_names(a, b, object, name)
  }
}

proof fn member_ignores_other_names(a: Flat, b: Flat, object: Object, name: Str) {
  require a.has_member(object, name)
  require every other: Text {
    if object.covers(name, other) { a.agrees_on(b, other) }
  }

  decreases (max(object.levels, 0), 0)

  claim b.has_member(object, name)

  if object.open(name) is some(inner) { layout_ignores_other_names(a, b, inner) }
}

// Two members could only share a full name if one's own name began with the other's and a dot, and
// then that other isn't opened.
proof fn members_never_clash(object: Object, name: Str) {
  require object.members.has(name)

  claim every other: Text, full_name: Text {
    if object.members.has(other)
        and object.covers(other, full_name)
        and object.covers(name, full_name) {
      other == name
    }
  }
}

// Only a name with a dot can keep a member from being opened.
proof fn only_dotted_names_clash(dotted: DottedNames, members: Record, name: Str) {
  require every other: Text {
    dotted.sorted.has(other) == (members.has(other) and other.has('.'))
  }

  claim (any other in dotted.sorted { other.starts_with(name + ".") })
    == (any other, _ in members { other.starts_with(name + ".") })
}

proof fn placing_a_member_keeps_the_others(before: Flat, after: Flat, object: Object, name: Str) {
  require object.members.has(name) and after.has_member(object, name)
  require every other: Text { object.covers(name, other) or before.agrees_on(after, other) }

  claim every other, _ in object.members {
    if other != name and before.has_member(object, other) { after.has_member(object, other) }
  } by {
    member_ignores_other_names(before, after, object, other)
  }
}

pub proof fn no_opened_object_is_a_field(flat: Flat, object: Object, full_name: Text) {
  require flat.lays_out(object) and full_name.starts_with(object.prefix)
  decreases max(object.levels, 0)

  claim not (flat.opened.has(full_name) and flat.fields.has(full_name))

  prove every name, _ in object.members {
    if object.covers(name, full_name) {
      not (flat.opened.has(full_name) and flat.fields.has(full_name))
    }
  } by {
    if object.open(name) is some(inner) and full_name.starts_with(inner.prefix) {
      no_opened_object_is_a_field(flat, inner, full_name)
    }
  }
}

pub proof fn depth_zero_opens_nothing(policy: Policy, record: Record) {
  require policy.depth == 0

  claim Flat { fields: record }.lays_out(Object.of(policy, record))
}
