# accrete

A Stet package that grows a table's schema safely as unfamiliar records arrive. A field gets a column once its source has sent it often enough. A column widens once a source has needed that as often, and only if nothing is lost. Every other value goes to the row's overflow. Each source has a quota of columns. The package does no I/O: it tells you which changes to make and what to store.

## Using it
Add it with `stet add PATH/TO/THIS/FOLDER local/accrete`.

```stet
import local/accrete { Policy, Schema }

test "a field earns a column, which then widens" {
  var schema = Schema.new(Policy { sightings: 2, quota: 100 })

  first = schema.accept("shop", accrete.parse_record(`{"price":4}`))
  expect first.reasons["price"] == :unfamiliar

  second = schema.accept("shop", accrete.parse_record(`{"price":6}`))
  expect second.changes["price"] == :add(:int32) and second.row.cells["price"] == :int32(6)

  third = schema.accept("shop", accrete.parse_record(`{"price":2.5}`))
  expect third.reasons["price"] == :too_wide

  fourth = schema.accept("shop", accrete.parse_record(`{"price":0.5}`))
  expect fourth.changes["price"] == :widen(:float64)

  fifth = schema.accept("shop", accrete.parse_record(`{"price":"free"}`))
  expect fifth.reasons["price"] == :conflict
  expect accrete.encode_record(fifth.row.rebuild()) == `{"price":"free"}`
}
```

With a real database, call `accept_with`, as [demo/main.stet](demo/main.stet) does.

| Call | What it does |
|-|-|
| `Schema.new(policy, columns)` | Starts a schema, from the columns that your table has, if any. |
| `schema.accept(source, record)` | Returns the `changes` to make, the `row` to store, and the `reasons` for its overflow. Fails with `Rejected` if too much would overflow. |
| `schema.accept_with(source, record, save)` | The same, but the schema changes only once your `save` has succeeded. A rejected record isn't passed to `save`. |
| `schema.examine(source, record)` | Says where each field would go, and changes nothing. |
| `schema.is_valid(row)` | Whether a stored row fits the schema. |
| `schema.columns`, `quota_left(source)`, `sightings(source, name, type)` | Where things stand. Once a field has a column, its sightings are those toward widening it. |
| `row.rebuild()`, `row.get(name)` | The original record, or one field of it. Load a row as `Row { cells, overflow }`, with no cell for a NULL. `Value.parse(text)` reads what a `json` column holds. |
| `parse_record(text)`, `encode_record(record)` | Read and write a record, or an overflow, as JSON. A record is also just a `Map<Text, Value>`. |

| In a `Policy` | Meaning |
|-|-|
| `sightings` | How many times one source has to send a field, with values that one type holds, to add its column. It takes as many values that need the same wider type to widen it. |
| `quota`, `quotas` | How many columns each source may add, and the exceptions by source. |
| `max_overflow` | The most fields that a record may put in the overflow. There's no limit by default. `unfamiliar` fields don't count, up to as many as the source would have quota left after the record's own new columns, and `too_wide` ones never do. `Rejected` says how many fields did count. |
| `memory` | A field's sightings may be forgotten once its source has sent this many other unfamiliar fields since the last one. Those toward a widening are kept apart, and may be forgotten after this many other `too_wide` fields. It's 10,000 by default. |
| `max_name` | The most bytes of UTF-8 in the name of a new column. It's 256 by default. A field with a longer name and no column goes to the overflow as `long_name`, and nothing of its name is kept. |

The column types are `bool`, `int32`, `int64`, `float64`, `text` and `json`, which holds lists and objects. Only `int32` widens, to `int64` or `float64`.

### What's up to you
- **Senders choose the field names.** Quote them in SQL, and map them to names of your own if your database folds case or cuts long names short.
- **Take `source` from a sender's credentials.** Each new name gets a new quota, and its own memory.
- **Limit a record's bytes, and how many sources there are.** A source that goes quiet keeps what it has. By default one source, even with no quota, can make a schema hold about 20,000 names of 256 bytes, and as many again of your int32 columns' names.
- **Save each column's type and source** in the transaction that changes it. Pass them to `Schema.new` after a restart, or when you can't tell whether a save committed.
- **Have one Schema for each table.** A copy grows by itself.

## What's proved
- A row that's valid stays valid, whatever is accepted later. Each cell of a valid row has a column that holds its value.
- A row's cells and overflow rebuild exactly the record that was passed in.
- A column only widens to a type that holds all of the old type's values, and a cell that's cast to it keeps its value.
- A column only widens for a value that it can't hold, and is added or widened with the narrowest type that will do. `int64` counts as narrower than `float64`.
- No source adds more columns than its quota, counting those that were passed to `Schema.new`, and none is told that it's over its quota before then.
- A record is rejected if, and only if, more of its fields count toward `max_overflow` than that allows. It's never passed to `save`. Any other record is passed to `save` once, with the changes and the row that are returned.
- A rejected record leaves the schema exactly as it was, including its sightings. So does a `save` that fails.
- The returned changes are all that happened to the columns, and each returned cell has its column's type.
- No column is added until its source has really sent the field `sightings` times, in accepted records, with values that the column's type holds.
- The record that makes it that many leaves the field with a column, unless its name is too long or the source's quota is used up. The count can only start again if the source sends `memory` other unfamiliar fields between two sightings.
- If a lone source keeps sending one record, of typed values under new names that fit `max_name`, and has quota for them all, it's never rejected. Every field has its column after `sightings` records, however small `memory` is.
- No column widens until one source has really sent `sightings` values that need the wider type, in accepted records, since the field has had its column.
- The record that makes it that many widens the column, whatever quota its source has. The count can only start again if the source sends `memory` other `too_wide` fields between two of those values.
- No new column has a name longer than `max_name`, and a schema remembers no such field name, other than those of its columns.
- No value goes to the overflow unless the reason given is true.
- For each source, a schema holds the sightings of fewer than twice `memory` names, plus as many as that source's largest overflow had. Its sightings toward widening are only of columns' names, and have the same bound again.
- A restart from the same columns keeps every row valid and refills no quota. It can only be refused if the new policy lowers a quota.

[proved.stet](proved.stet) has the laws about `save`, restarts and whole streams.

### Where the proofs stop
- They begin at a `Record` and end at what `save` is given. They don't cover JSON, or what your database does.
- A stream runs through one Schema, so a restart ends it, and the next starts with no sightings.
- Those of `accept_with` are checked for a `save` that does nothing, one that may fail, and one that also records what it's given.

## What's only tested
- That the earliest fields in a record get the last of a quota.
- The numbers that `Rejected` gives.
- Reading and writing JSON and its numbers, and that a `json` cell loads back at any depth.
- That a field which got a cell gets one again if its record is resent.
- Whole streams, against a plain model and a stand-in database. They have failed saves, restarts under new policies, sources with their own quotas, long names, widenings, and memory that fills up.

## What's checked at run time
`Number.from_float` takes only finite numbers, a policy's numbers have to be in range, and a counter panics rather than overflow.
