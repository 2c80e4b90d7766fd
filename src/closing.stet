// Puts the members of opened objects back in their objects, going by their full names alone.

import ./record { Record, Value }

must only panic explicitly

// Returns the record that these fields came from. They may be from any row that a caller loads, so
// `opened` can be in any order, and can nest too deeply for a recursion.
internal fn close_objects(take fields: Record, opened: [Text]) -> Record {
  if opened.is_empty() { return fields }

  var builder = Builder {}
  for name in opened {
    if not fields.has(name) { builder.open(name) }
  }

  for name, value in fields { builder.put(name, value) }

  // An object's name is longer than those of the objects around it.
  for name in opened.sorted_by(each => -each.size) { builder.close(name) }

  builder.record
}

type Builder {
  record: Record = Map(),
  objects: Map<Text, Record> = Map(),  // The members of those that are still open, by full name.

  // Only a part of a name that has one of these sizes is looked up in `objects`. Otherwise a long
  // name that's full of dots would take quadratic time.
  name_sizes: Set<Int> = Set(),
}

fn Builder.open(edit self, name: Str) {
  @objects[name] = Record()
  @name_sizes.add(name.size)
}

fn Builder.close(edit self, name: Str) {
  if @objects.swap_remove(name) is some(members) { @put(name, Value.object(members)) }
}

fn Builder.put(edit self, name: Str, take value: Value) {
  if @parent_end(name) is some(dot) {
    @objects[name[..dot]][name[dot + 1..]] = value
  } else {
    @record[name] = value
  }
}

// Finds the dot that follows the innermost open object in a full name. It needn't be the last dot,
// since a member's own name may have some.
fn Builder.parent_end(self, name: Str) -> Size? {
  claim if result is some(dot) {
    dot < name.size and name[dot] == '.' and @objects.has(name[..dot])
  }

  for at in reverse 0..name.size {
    if name[at] == '.' and @name_sizes.has(at) and @objects.has(name[..at]) { return at }
  }

  none
}
