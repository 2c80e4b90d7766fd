# accrete

A Stet package that grows a table's schema safely as unfamiliar records arrive. A field gets a column once its source has sent it often enough, a column widens only if nothing is lost, and every other value goes to the row's overflow. Each source has a quota of columns. The package does no I/O: it tells you which changes to make and what to store.

## Using it
Add it with `stet add PATH/TO/THIS/FOLDER local/accrete`.

```stet
import local/accrete { Policy, Schema }

test "a field earns a column, which then widens" {
  var schema = Schema.new(Policy { sightings: 2, quota: 100 })

  first = schema.accept("shop", accrete.parse_record(`{"price":4}`))
  expect first.reasons["price"] == :unfamiliar

  second = schema.accept("shop", accrete.parse_record(`{"price":6}`))
  expect second.changes["price"] == :add(:int32) and second.row.cells["price"] == :int32(6)

  third = schema.accept("shop", accrete.parse_record(`{"price":2.5}`))
  expect third.changes["price"] == :widen(:float64)

  fourth = schema.accept("shop", accrete.parse_record(`{"price":"free"}`))
  expect fourth.reasons["price"] == :conflict
  expect accrete.encode_record(fourth.row.rebuild()) == `{"price":"free"}`
}
```

With a real database, call `accept_with`, as [demo/main.stet](demo/main.stet) does.

| Call | What it does |
|-|-|
| `Schema.new(policy, columns)` | Starts a schema, from the columns that your table has, if any. |
| `schema.accept(source, record)` | Returns the `changes` to make, the `row` to store, and the `reasons` for its overflow. Fails with `Rejected` if too much would overflow. |
| `schema.accept_with(source, record, save)` | The same, but the schema changes only once your `save` has succeeded. |
| `schema.examine(source, record)` | Says where each field would go, and changes nothing. |
| `schema.is_valid(row)` | Whether a stored row fits the schema. |
| `schema.columns`, `quota_left(source)`, `sightings(source, name, type)` | Where things stand. |
| `row.rebuild()`, `row.get(name)` | The original record, or one field of it. Load a row as `Row { cells, overflow }`, with no cell for a NULL. |
| `parse_record(text)`, `encode_record(record)` | Read and write a record, or an overflow, as JSON. A record is also just a `Map<Text, Value>`. |

| In a `Policy` | Meaning |
|-|-|
| `sightings` | How many times one source has to send a field, with values that one type holds. |
| `quota`, `quotas` | How many columns each source may add, and the exceptions by source. |
| `max_overflow` | The most fields that a record may put in the overflow. There's no limit by default. |
| `memory` | How many unfamiliar fields are remembered for each source, at least. It's 10,000 by default. |

The column types are `bool`, `int32`, `int64`, `float64`, `text` and `json`, which holds lists and objects. Only `int32` widens, to `int64` or `float64`.

### What's up to you
- **Senders choose the field names.** Quote them in SQL, and map them to names of your own if your database folds case or cuts long names short.
- **Take `source` from a sender's credentials.** Each new name gets a new quota, and its own memory. Limit a record's bytes as you read it, too.
- **Save each column's type and source** in the transaction that changes it. Pass them to `Schema.new` after a restart, or when you can't tell whether a save committed.
- **Have one Schema for each table.** A copy grows by itself.

## What's proved
- A row that's valid stays valid, whatever is accepted later.
- A row's cells and overflow rebuild exactly the record that was passed in.
- A column only widens to a type that holds all of the old type's values, and a cell that's cast to it keeps its value.
- No source adds more columns than its quota, counting those that were passed to `Schema.new`.
- A rejected record leaves the schema exactly as it was, including its sightings. So does a `save` that fails.
- The returned changes are all that happened to the columns, and each returned cell has its column's type.
- No column is added until enough sightings have been counted, and no value goes to the overflow unless the reason given is true.

The proofs of `accept_with` are checked for a `save` that does nothing and for one that may fail.

## What's only tested
Counting and forgetting sightings, the bound on their memory, choosing the narrowest type for a column, and reading and writing JSON and its numbers. Whole streams are also compared with a plain model. `Number.from_float` takes only finite numbers, which is checked at run time.
