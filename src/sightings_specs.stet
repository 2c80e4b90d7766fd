// Which fields are sightings, and what noting them does to a memory, as claims state it.

part of sightings

// Whether a field is a sighting for this type.
pub spec fn Overflow.is_sighting(self, goal: Goal, name: Str, column_type: ColumnType) -> Bool {
  @fields.get(name) is some(value)
    and @counts_for(goal, name, value, column_type)
    and (goal == :widening or @is_early(name))
}

// Whether a field would be a sighting for this type, if it came early enough in its record.
spec fn Overflow.counts_for(
  self,
  goal: Goal,
  name: Str,
  value: Value,
  column_type: ColumnType,
) -> Bool {
  match goal {
    :column => not @columns.has(name) and name.size <= @policy.max_name and column_type.holds(value)
    :widening => @columns.get(name) is some(column) and would_widen(value, column, column_type)
  }
}

// The fields ahead of this one haven't used up the record's sightings toward new columns.
pub spec fn Overflow.is_early(self, name: Str) -> Bool {
  opaque

  @fields.keys().find(name) is some(at) and @candidates_among(at) < @most_sightings()
}

// How many of the first fields would be sightings toward new columns, if there were no limit.
spec fn Overflow.candidates_among(self, first: Int) -> Int {
  @fields.entry_list()[..first.clamp(0, @fields.size)]
    .count(each => @is_candidate(each.key, each.value))
}

spec fn Overflow.is_candidate(self, name: Str, value: Value) -> Bool {
  any each: ColumnType { @counts_for(:column, name, value, each) }
}

// How many of one record's fields can be sightings toward new columns.
spec fn Overflow.most_sightings(self) -> Int { max(@policy.memory, @policy.quota_of(@source)) }

// The fields that are a sighting for some type.
pub spec fn Overflow.sighted(self, goal: Goal) -> SpecSet<Text> {
  opaque

  claim every name: Text {
    result.has(name) == any each: ColumnType { @is_sighting(goal, name, each) }
  }

  SpecSet.of(@fields.keys()).filter(name => any each: ColumnType { @is_sighting(goal, name, each) })
}

// All that noting this overflow does to its source's memory for a goal.
pub spec fn Overflow.was_noted(self, goal: Goal, before: Memory, after: Memory) -> Bool {
  @was_counted(goal, before, after)
    and @aged_out_only_stale(goal, before, after)
    and @kept_bounded(goal, before, after)
    and every name: Text {
      if after.has(name) { before.has(name) or @sighted(goal).has(name) }
    }
}

// Each sighting was counted once. Any other count is as it was, unless it has aged out.
pub spec fn Overflow.was_counted(self, goal: Goal, before: Memory, after: Memory) -> Bool {
  opaque

  every name: Text, each: ColumnType {
    earlier = before.count(name, each)
    count = after.count(name, each)
    if @is_sighting(goal, name, each) {
      count == earlier + 1
    } else {
      count == earlier or count == 0
    }
  }
}

// A field only aged out if `memory` others have been seen since. proved.stet turns this into a
// promise about what the source sent.
pub spec fn Overflow.aged_out_only_stale(self, goal: Goal, before: Memory, after: Memory) -> Bool {
  opaque

  every name: Text { after.ages(before, name, @sighted(goal), @policy.memory) }
}

// There are fewer than `memory` recent names. The older ones only grew if the recent ones replaced
// them.
pub spec fn Overflow.kept_bounded(self, goal: Goal, before: Memory, after: Memory) -> Bool {
  noted = match goal {
    :column => min(@fields.size, @most_sightings())
    :widening => @fields.size
  }

  after.recent_size() < @policy.memory
    and after.older_size() <= max(before.older_size(), before.recent_size() + noted)
}

// Both of the source's memories have noted the overflow, and nothing else has changed.
pub spec fn Sightings.has_noted(self, before: Sightings, overflow: Overflow) -> Bool {
  source = overflow.source
  @remembers_others_as(before, source) and every goal: Goal {
    overflow.was_noted(goal, before.memory_of(goal, source), @memory_of(goal, source))
  }
}

// A source that has no memory counts as having an empty one.
pub spec fn Sightings.memory_of(self, goal: Goal, source: Str) -> Memory {
  @entry(goal, source) else Memory.new()
}

spec fn Sightings.entry(self, goal: Goal, source: Str) -> Memory? {
  @by_goal[Int(goal)].get(source)
}

// The source has no memory of either kind, not even an empty one.
pub spec fn Sightings.is_stranger(self, source: Str) -> Bool {
  every goal: Goal { @entry(goal, source) is none }
}

// Every other source has the same sightings as before, and each is just as near to aging out.
pub spec fn Sightings.remembers_others_as(self, before: Sightings, source: Str) -> Bool {
  every goal: Goal, other: Text {
    other == source or identical(@entry(goal, other), before.entry(goal, other))
  }
}

// The sightings among the first `done` fields have been counted, and nothing has aged out yet.
spec fn Sightings.has_added(self, earlier: Sightings, overflow: Overflow, done: Int) -> Bool {
  @remembers_others_as(earlier, overflow.source) and every goal: Goal {
    before = earlier.memory_of(goal, overflow.source)
    now = @memory_of(goal, overflow.source)
    at_most = match goal {
      :column => min(overflow.candidates_among(done), overflow.most_sightings())
      :widening => done
    }

    now.recent_size() <= before.recent_size() + at_most
      and now.older_size() == before.older_size()
      and (every name: Text, each: ColumnType {
        is_counted = overflow.is_among(name, done) and overflow.is_sighting(goal, name, each)
        now.count(name, each) == before.count(name, each) + if is_counted { 1 } else { 0 }
      })
      and every name: Text {
        is_noted = overflow.is_among(name, done) and overflow.sighted(goal).has(name)
        now.is_recent(name) == (is_noted or before.is_recent(name))
          and now.has(name) == (is_noted or before.has(name))
      }
  }
}

spec fn Overflow.is_among(self, name: Str, first: Int) -> Bool {
  @fields.keys().find(name) is some(at) and at < first
}

proof fn adding_then_aging_out_notes(
  before: Sightings,
  added: Sightings,
  after: Sightings,
  overflow: Overflow,
) {
  spec source = overflow.source
  spec memory = overflow.policy.memory

  require added.has_added(before, overflow, overflow.fields.size)
  require after.remembers_others_as(added, source)
  require every goal: Goal {
    after.memory_of(goal, source).has_aged(added.memory_of(goal, source), memory)
  }

  claim after.has_noted(before, overflow)

  prove every goal: Goal {
    overflow.was_noted(goal, before.memory_of(goal, source), after.memory_of(goal, source))
  } by {
    first = before.memory_of(goal, source)
    last = after.memory_of(goal, source)
    prove overflow.was_counted(goal, first, last)
    noting_then_aging_out(
      first,
      added.memory_of(goal, source),
      last,
      overflow.sighted(goal),
      memory,
    )
  }
}
