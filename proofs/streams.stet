// The streams that the laws are about: any mix of records, failed saves and forgotten sources.

part of proved

pub data Arrival { source: Text, record: Record, save_fails: Bool }

pub type Step = arrive(Arrival) | forget(Text)

spec fn Step.forgets(self, source: Str) -> Bool { self is :forget(gone) and gone == source }

data NotSaved {}

// A record that was accepted, its fields once its objects are opened, and the answer.
data Received { record: Record, fields: Record, accepted: Accepted }

// Takes any step, and returns none unless it's a record from this source that's accepted.
fn take_step(edit schema: Schema, step: Step, source: Str) -> Received? {
  match step {
    :arrive(arrival) => {
      accepted = try receive(edit schema, arrival)
      if arrival.source != source { return none }
      Received { record: arrival.record, fields: arrival.fields(schema.policy), accepted }
    }
    :forget(gone) => {
      schema.forget_source(gone)
      none
    }
  }
}

fn receive(edit schema: Schema, arrival: Arrival) -> Accepted? {
  claim if result is none { identical(schema, old schema) }
  claim schema.remembers_others_as(old schema, arrival.source)
  claim every goal: Goal, other: Text, name: Text {
    other == arrival.source
      or identical(
        schema.memory_of(goal, other).seen_since(name),
        (old schema).memory_of(goal, other).seen_since(name),
      )
  }

  schema.accept_with(arrival.source, arrival.record, _ => {
    if arrival.save_fails { fail NotSaved {} }
  }) catch _ {
    return none
  }
}

// A law's `proof_only` result can't depend on `fields_of`, which isn't known to return.
fn Arrival.fields(self, policy: Policy) -> Record {
  claim identical(result, fields_of(policy, @record))

  if policy.depth == 0 { @record } else { open_objects(policy, @record).fields }
}
