// Runs generated streams through the package, a plain model of its rules, and a stand-in for the
// caller's database.

import accrete { Accepted, Cell, Change, ColumnType, Policy, Reason, Rejected, Row, Schema }
import json
import random

table Sample | text: Str              | held_by: Str {
  small      | "7"                    | "int32 int64 float64"
  large      | "5000000000"           | "int64 float64"
  id         | "9007199254740993"     | "int64"
  fraction   | "0.1"                  | "float64"
  flag       | "true"                 | "bool"
  word       | `"7"`                  | "text"
  list       | "[7]"                  | "json"
  huge       | "18446744073709551615" | ""
  null       | "null"                 | ""
}

type Source = web | app
type Name = a | b | c | d
data Arrival { source: Source, fields: Map<Name, Sample>, save_fails: Bool }
data Outcome { changes: Map<Text, Change> = Map(), reasons: Map<Text, Reason> = Map() }
data NotSaved {}

fn Sample.types(self) -> List<ColumnType> { @held_by.words().filter_map(ColumnType.from_name) }

fn Arrival.json(self) -> Text {
  "\{{@fields.map((name, sample) => "\"{name.name}\":{sample.text}").join(",")}\}"
}

// It keeps no counts, and searches all that it has accepted instead.
type Model {
  policy: Policy,
  history: List<Arrival> = [],
  columns: Map<Name, ColumnType> = Map(),
  adders: List<Source> = [],
}

fn Model.accept(edit self, arrival: Arrival) -> Outcome {
  @history.push(arrival)
  var outcome = Outcome {}
  for name, sample in arrival.fields {
    types = sample.types()
    if types.is_empty() {
      outcome.reasons[name.name] = :untyped
    } else if @columns.get(name) is some(current) {
      if current == :int32 and sample is :large | :id | :fraction {
        @columns[name] = types[0]
        outcome.changes[name.name] = :widen(types[0])
      } else if not types.has(current) {
        outcome.reasons[name.name] = :conflict
      }
    } else {
      due = types.filter(each => @sightings(arrival.source, name, each) >= @policy.sightings)
      if due.is_empty() {
        outcome.reasons[name.name] = :unfamiliar
      } else if @adders.count(each => each == arrival.source) == @policy.quota {
        outcome.reasons[name.name] = :over_quota
      } else {
        @columns[name] = due[0]
        @adders.push(arrival.source)
        outcome.changes[name.name] = :add(due[0])
      }
    }
  }

  outcome
}

fn Model.sightings(self, source: Source, name: Name, column_type: ColumnType) -> Int {
  @history.count(each => {
    each.source == source
      and each.fields.get(name) is some(sample)
      and sample.types().has(column_type)
  })
}

// Like a strict database, it takes only cells of their column's exact type, casts the ones that it
// has when a column widens, and keeps the overflow as JSON text.
type Database { columns: Map<Text, ColumnType> = Map(), rows: List<SavedRow> = [] }
data SavedRow { cells: Map<Text, Cell>, overflow: Text }

fn Database.save(edit self, accepted: Accepted) {
  for name, change in accepted.changes {
    match change {
      :add(column_type) => expect @columns.put(name, column_type) is none
      :widen(wider) => {
        expect @columns.put(name, wider) == :int32 and wider is :int64 | :float64
        for edit row in @rows {
          if row.cells.get(name) is some(:int32(n)) {
            row.cells[name] = if wider == :int64 { :int64(n) } else { :float64(F64(n)) }
          }
        }
      }
    }
  }

  expect accepted.row.cells.all((name, cell) => @columns.get(name) == cell.column_type())
  @rows.push(SavedRow {
    cells: accepted.row.cells,
    overflow: accrete.encode_record(accepted.row.overflow),
  })
}

fn check_stream(policy: Policy, stream: [Arrival]) {
  var schema = Schema.new(policy), model = Model { policy }, database = Database {}
  var rows = List<Row>()
  for arrival in stream {
    source = arrival.source.name
    record = accrete.parse_record(arrival.json())
    var next = copy model
    outcome = next.accept(arrival)
    if policy.max_overflow is some(limit) and outcome.reasons.size > limit {
      expect schema.accept_with(source, record, each => database.save(each)) fails Rejected { .. }
    } else if arrival.save_fails {
      expect schema.accept_with(source, record, _ => fail NotSaved {}) fails NotSaved {}
    } else {
      accepted = schema.accept_with(source, record, each => database.save(each))
      expect Outcome { changes: accepted.changes, reasons: accepted.reasons } == outcome
      rows.push(accepted.row)
      model = next
    }

    expect database.rows.size == model.history.size
    expect database.columns
      == Map.of_pairs(schema.columns.map((name, column) => (name, column.column_type)))
  }

  for at, arrival in model.history {
    saved = database.rows[at]
    loaded = Row { cells: saved.cells, overflow: accrete.parse_record(saved.overflow) }
    for row in [rows[at], loaded] {
      expect schema.is_valid(row)
      expect json.normalize(accrete.encode_record(row.rebuild())) == json.normalize(arrival.json())
    }
  }
}

type Few = Int where 0 <= it <= 3

test "any stream agrees with the model, and is rebuilt from the database" (
  extra_sightings: Few,
  quota: Few,
  max_overflow: Few?,
  stream: List<Arrival>,
) {
  check_stream(Policy { sightings: 1 + extra_sightings, quota, max_overflow }, stream)
}

// Generated streams are mostly too short to admit a field and then widen it.
test "long streams do too" {
  var rng = random.new(each(0..200))
  stream = List.filled_by(80, _ => Arrival {
    source: Source.all[rng.below(Source.all.size)],
    fields: Map.of(
      Name.all.filter(_ => rng.below(3) > 0),
      name => (name, Sample.all[rng.below(1 + rng.below(Sample.all.size))]),
    ),
    save_fails: rng.below(10) == 0,
  })

  check_stream(
    Policy { sightings: 1 + rng.below(4), quota: 1 + rng.below(3), max_overflow: 3 },
    stream,
  )
}
