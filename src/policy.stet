// The limits that a caller puts on a schema's growth.

pub type Positive = Int where it >= 1
pub type Depth = Int where 0 <= it <= 16

pub data Policy {
  // A field gets a column when one source has sent it this many times, with values that one type
  // holds. A column widens when one source has sent this many values that need the same wider type.
  sightings: Positive,

  // How many columns each source may ever add.
  quota: Size,

  // The sources that have a quota of their own, in place of `quota`.
  quotas: Map<Text, Size> = Map(),

  // The most columns that the table has room for, including those that the caller declared.
  max_columns: Size? = none,

  // A record is rejected if more of its fields than this would go to the overflow. One that has a
  // column only counts if it's a conflict. Of the others, those that are unfamiliar, find the table
  // full, or are untyped with a name that fits, together don't count, up to as many as the source
  // would have quota left after the record.
  max_overflow: Size? = none,

  // A field's sightings may age out once its source has sent this many other unfamiliar fields
  // since the last one. Those toward a widening have as much memory again, for too-wide fields.
  // Only the earliest of a record's fields are sightings toward new columns: this many, or as many
  // as the source's whole quota if that's more.
  memory: Positive = 10_000,

  // The most bytes of UTF-8 in the name of a new column. Nothing is remembered of a longer name.
  max_name: Positive = 256,

  // How many levels of objects are opened, so that their members are fields. A record's own fields
  // are level 1.
  depth: Depth = 0,

  // The full names of objects that are never opened.
  whole: Set<Text> = Set(),
}

pub fn Policy.quota_of(self, source: Str) -> Size { @quotas.get(source) else @quota }

// Whether a table may have this many columns.
pub spec fn Policy.has_room_for(self, columns: Int) -> Bool {
  if @max_columns is some(most) { columns <= most } else { true }
}

internal fn Policy.may_open(self, full_name: Str) -> Bool {
  full_name.size < @max_name and not @whole.has(full_name)
}
