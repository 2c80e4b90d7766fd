# accrete

A collector of events can't know every field in advance, and one careless sender can invent thousands. accrete is a Stet package that grows such a collector's table safely. You give it each record as it arrives, and it tells you which columns to add or widen, and what row to store. It does no I/O itself.

Each sender is a *source*, with a quota of columns that it may add. When a source sends a field that has no column, that's a *sighting*, and the field gets a column after enough of them. A column widens once a source has needed that as often, and only if nothing is lost. Every value that has no suitable column goes to the row's *overflow*, so a row can always rebuild its record.

The main promises are [proved](#whats-proved): stored rows stay valid and rebuild their records, no source exceeds its quota, and a rejected record changes nothing. Reading and writing JSON are among the things that are [only tested](#whats-only-tested). Read the [limits](#limits) before you rely on it.

## A first example
This program is [demo/prices.stet](demo/prices.stet). It sends five records, and prints each one, rebuilt from its row, with what became of its field.

```stet
import accrete { Policy, Schema }

fn main() {
  var schema = Schema.new(Policy { sightings: 2, quota: 100 })
  for price in ["4", "6", "2.5", "0.5", `"free"`] {
    accepted = schema.accept("shop", accrete.parse_record(`{"price":` + price + `}`))
    Console.print(accrete.encode_record(accepted.row.rebuild()))
    for name, change in accepted.changes { Console.print("  change {name}: {change}") }
    for name, cell in accepted.row.cells { Console.print("  cell {name}: {cell.value().json()}") }
    for name, reason in accepted.reasons { Console.print("  overflow {name}: {reason.name}") }
  }
}
```

Run it from this folder:

```console
$ stet run demo/prices.stet
{"price":4}
  overflow price: unfamiliar
{"price":6}
  change price: add(int32)
  cell price: 6
{"price":2.5}
  overflow price: too_wide
{"price":0.5}
  change price: widen(float64)
  cell price: 0.5
{"price":"free"}
  overflow price: conflict
```

`stet run demo` runs a fuller collector, [demo/main.stet](demo/main.stet). It calls `accept_with`, as you should with a real database.

To use the package in your own project, run `stet add PATH/TO/THIS/FOLDER local/accrete` there, and write `import local/accrete { Policy, Schema }`. The later examples are tests. Put them below that import, and run `stet test`.

## The calls
| Call | What it does |
|-|-|
| `Schema.new(policy, columns)` | Starts a schema, from the columns that your table has, if any. |
| `schema.accept(source, record)` | Returns the `changes` to make, the `row` to store, the `reasons` for its overflow, and the objects that were left `unopened`. Fails with `Rejected` if too much would overflow. |
| `schema.accept_with(source, record, save)` | The same, but the schema changes only once your `save` has succeeded. A rejected record isn't passed to `save`. |
| `schema.examine(source, record)` | Says where each field would go, and changes nothing. |
| `schema.forget_source(source)` | Drops one source's sightings, and frees their memory. It can't fail, and your table needs no change. |
| `schema.is_valid(row)` | Whether a stored row fits the schema, and none of its opened names is also a field. |
| `schema.columns`, `quota_left(source)`, `sightings(source, name, type)` | Where things stand. Once a field has a column, its sightings are those toward widening it. |
| `row.rebuild()`, `row.get(name)` | The original record, or one field or opened object by its full name. An opened object takes a pass over the row, so rebuild it if you need many. Load a row as `Row { cells, overflow, opened }`, with no cell for a NULL. `Value.parse(text)` reads what a `json` column holds. |
| `parse_record(text)`, `encode_record(record)` | Read and write a record, or an overflow, as JSON. A record is also just a `Map<Text, Value>`. |
| `parse_opened(text)`, `encode_opened(opened)` | Read and write a row's `opened` as a JSON list of strings. Reading refuses anything else. |

## Where a field goes
A field gets a cell in the row if its column holds its value. The column types are `bool`, `int32`, `int64`, `float64`, `text` and `json`, which holds lists, and objects that aren't opened. Only `int32` widens, to `int64` or `float64`. Any source may use or widen any column, at no cost to its quota.

Every other field goes to the overflow, for one of seven reasons.

| Reason | What it means |
|-|-|
| `unfamiliar` | The field has no column, and its source hasn't sent it often enough yet. |
| `over_quota` | The field would get a column, but its source has used up its quota. |
| `table_full` | The field would get a column, and its source has quota, but the table has no room. |
| `long_name` | The field has no column, and its name is longer than `max_name`. |
| `too_wide` | The column would have to widen, and the source hasn't needed that often enough yet. |
| `conflict` | The column can't hold the value, even by widening. |
| `untyped` | No type holds the value, since it's null or a number that would be rounded. |

The first three are sightings toward a new column, and `too_wide` is a sighting toward a wider one. The others are never sightings. No field in the overflow costs any quota.

## The policy
A `Policy` needs `sightings` and `quota`, and the rest have defaults.

| Setting | Default | Meaning |
|-|-|-|
| `sightings` | | How many sightings from one source add or widen a column. |
| `quota` | | How many columns each source may ever add. |
| `quotas` | empty | The sources that have a quota of their own. |
| `max_columns` | no limit | The most columns that the table may have. |
| `max_overflow` | no limit | How much overflow a record may have without being rejected. |
| `memory` | 10,000 | How many other names a field's sightings outlast. |
| `max_name` | 256 | The most bytes of UTF-8 in the name of a new column. |
| `depth` | 0 | How many levels of objects are opened, from 0 to 16. |
| `whole` | empty | The full names of objects that are never opened. |

To add a column, one source has to send the field `sightings` times, with values that one type holds. To widen it, one source has to send as many values that need the same wider type.

### Full tables
`max_columns` includes the columns that you declared, and may be 0. A schema may start with more columns than that, and then adds none. A full table's columns are used and widened as ever.

If a record has more fields ready for columns than there's quota or room for, the earliest get them. The rest are `over_quota` if that leaves the source no quota, and otherwise `table_full`.

### Rejected records
A record is rejected if more of its fields count toward `max_overflow` than that allows, and `Rejected` says how many did. Each field in the overflow counts, apart from these:
- A `too_wide` field never counts.
- Nor does an `untyped` field, such as a null, that has a column.
- `unfamiliar` and `table_full` fields share an allowance with the other `untyped` ones whose names fit `max_name`. Together they don't count, up to as many as the source would have quota left after the record's own new columns.

### How long sightings last
A field's sightings may age out once its source has sent `memory` other unfamiliar fields since the last one. Those toward a widening are kept apart, and may age out after `memory` other `too_wide` fields. No sighting survives a restart.

Of a record's fields that overflow as `unfamiliar`, `over_quota` or `table_full`, only the earliest are sightings: as many as `memory`, or as the source's whole quota if that's more. That doesn't change where the record's fields go, or their reasons. A field that gets its column in that record isn't one of them, and gets it however late it comes.

## Nested objects
An opened object is no longer a field. Each of its members is one, under a full name such as `ctx.os.name`, and every rule for a field holds for it.

```stet
test "a nested event's members get columns" {
  var schema = Schema.new(Policy { sightings: 1, quota: 100, depth: 2, whole: Set.of(["raw"]) })
  event = `{"raw":{"k":1},"ctx":{"ip":"x","os":{"name":"iOS"}}}`

  row = schema.accept("app", accrete.parse_record(event)).row
  expect schema.columns.keys() == ["raw", "ctx.ip", "ctx.os.name"]
  expect accrete.encode_opened(row.opened) == `["ctx","ctx.os"]`

  expect row.get("ctx.os.name") == :text("iOS") and row.get("ctx.os")?.json() == `{"name":"iOS"}`
  expect accrete.encode_record(row.rebuild()) == event
}
```

An object is opened if, and only if, all of these are true:
- It's within `depth` levels. A record's own fields are level 1.
- It has a member.
- Its full name isn't in `whole`, and is shorter than `max_name`.
- Nothing beside it has a name that begins with its own name and a dot.
- Each member's value can be read by itself. A name that's repeated very deep can prevent that.

Otherwise it's one `json` value, as every list is, and nothing inside it is opened. The member b of a, and a field that's sent as `a.b`, share their sightings and their column, but each record comes back in the shape that it was sent. Members may come back in another order, or with a number spelled differently. `==` compares nested values by their text, so compare such records by `json.normalize`.

A restart may change `depth` and `whole`. Old columns stay, and still count against their quotas.

### Objects that are left unopened
The last two rules depend on what a sender puts in a record. An object that only they keep from being opened is listed in the answer's `unopened`, by its full name and in the record's order. Nothing inside it is listed.

```stet
test "a dotted name keeps an object's members out of their columns" {
  var schema = Schema.new(Policy { sightings: 1, quota: 100, depth: 1 })
  _ = schema.accept("app", accrete.parse_record(`{"service":{"name":"x"}}`))

  event = `{"service":{"name":"x"},"service.version":"1"}`
  accepted = schema.accept("app", accrete.parse_record(event))
  expect accepted.unopened == ["service"] and accepted.reasons.is_empty()
  expect accepted.row.cells.keys() == ["service", "service.version"]
}
```

**A query on such an object's members misses that row.** Here the `service.name` column is NULL, though the sender gave a name. It's inside the JSON of `service`, which is in a `json` cell or in the overflow, so look there too, or have the sender stop mixing the two forms. `unopened` isn't part of the row, and changes no other answer. Log or count it as records arrive.

## Forgetting a source
A source that goes quiet keeps its sightings, which can be megabytes. Forget it once it has gone for good, such as when its trial ends or its key is revoked. Don't do it on a timer to a source that still sends, or its rarer fields may never be seen often enough to get columns.

```stet
test "a forgotten source loses its sightings, and its column stays" {
  var schema = Schema.new(Policy { sightings: 2, quota: 100 })
  for event in [`{"page":"/"}`, `{"page":"/","ms":4}`] {
    _ = schema.accept("trial", accrete.parse_record(event))
  }

  schema.forget_source("trial")
  expect schema.sightings("trial", "ms", :int32) == 0
  expect schema.columns.keys() == ["page"] and schema.quota_left("trial") == 99
}
```

The name has to match exactly. Its sightings go, toward both new columns and wider ones, and start from zero if it ever sends again. Forgetting a source that has none does nothing, and forgetting takes no longer for there being many other sources.

These stay:
- **The columns that it added or widened,** with their names, types and order. Any source may use and widen them, and stored rows are still valid.
- **The quota that it has used.** Its columns still name it in `added_by`, and count against it if it comes back. Otherwise it could add any number of columns by being forgotten in between.
- **The policy,** including its entry in `quotas`, and all that's remembered of other sources.
- **An empty slot in the schema's index of sources,** about 150 bytes for each kind of sighting, which the next new source takes.

## Limits
- **A column's type is a guess from its first values.** With `sightings` at 3, the ids 0.5, 1 and 2 make a `float64` column, and the id 9007199254740993 is then always a `conflict`. One source can fix the type for all, and its rare strays add up to a widening. So declare the columns whose types matter, at the width that they need, by passing them to `Schema.new`.
- **A retried record counts each time,** so its one-off names can earn columns and use up a quota.
- **Opening an object can make an overflow 27 times its record's size,** since each member's full name repeats the object's.
- **Names and texts can hold a NUL,** which some databases refuse. A column that your database refuses blocks each record that asks for it.
- **Many floats that are printed with 17 digits stay in the overflow,** as `untyped`. A `float64` holds 0.1, but not 0.10000000000000001.
- **A field that always comes too late in a wide record never earns its column,** since only the [earliest new fields](#how-long-sightings-last) are sightings.

## What's up to you
- **You must store `opened` with each row** once `depth` is above 0. Without it a row is still valid, but `{"a":{"b":1}}` comes back as `{"a.b":1}`. It's empty by default, so rows that were stored without opening anything load as before.
- **Set `max_columns` to what your database allows,** less any columns that you don't pass to `Schema.new`, such as the overflow's. Otherwise, once the table is full, each record that asks for a column fails to save.
- **Senders choose the field names.** Quote them in SQL, and map them to names of your own if your database folds case or cuts long names short.
- **Take `source` from a sender's credentials.** Each new name gets a new quota, and its own memory.
- **Limit a record's bytes, and how many sources there are.** A source that goes quiet keeps what it has until you forget it. By default one source, even with no quota, can make a schema hold about 20,000 names of 256 bytes, and as many again of your int32 columns' names. Wide records can bring the first number to 30,000, or to 20,000 plus the source's quota if that's more. A record's `too_wide` names can be held on top of the second.
- **Save each column's type and source** in the transaction that changes it. Pass them to `Schema.new` after a restart, or when you can't tell whether a save committed.
- **Have one Schema for each table.** A copy grows by itself.

## What's proved
`stet prove --thorough` proves these for every input. A member of an opened object is a field in all of these, under its full name.

### Rows
- An accepted row is valid, and a valid row stays valid, whatever is accepted or forgotten later. Each cell of a valid row has a column that holds its value, and none of its opened names is also a field.
- A row has just the fields and the opened objects that the rules above give its record, and no two of them share a full name. `row.get` gives each field's value.
- A row rebuilds the record that was passed in, with the same nesting, whatever its names are. Each field is back in its own object with its own value, and nothing is added. Fields may come back in another order, even with `depth` 0.
- No value goes to the overflow unless the reason given is true.

### Adding and widening columns
Only accepted records count as sightings. A source's counts start again when it's forgotten, and every source's do at a restart. Of a record's fields that overflow for want of a column, just the earliest are counted: as many as `memory`, or as the source's whole quota if that's more.

- No column is added until one source has sent the field `sightings` times, with values that the column's type holds.
- Once a field has been counted all but one of those times, it gets its column the next time, wherever it is in its record, unless its name is too long, the source's quota is used up or the table is full. But the count may be lost if the source sends `memory` other unfamiliar fields between two sightings.
- No column widens until one source has sent `sightings` values that need the wider type, since the field has had its column.
- The column widens on that last sighting, whatever quota the source has. But the count may be lost if the source sends `memory` other `too_wide` fields between two sightings.
- A new column gets the narrowest type that holds the latest value and has enough sightings. `int64` counts as narrower than `float64`.
- A column only widens for a value that it can't hold, to the narrowest type that holds both that value and all of the old type's values. A cell that's cast to that type keeps its value.
- A lone source that keeps sending one record is never rejected, if the names are new and fit `max_name`, a type holds each value, and there's quota and room in the table for them all. Every field has its column after `sightings` records, however small `memory` is.

### Quotas, full tables and restarts
- No source adds more columns than its quota, however it nests its fields and however often it's forgotten. Its columns that were passed to `Schema.new` count too. No field is `over_quota` until the quota is used up.
- No column is added that takes a table past `max_columns`. No field is `table_full` unless the record leaves the table full and its source with quota to spare.
- A restart from the same columns keeps every row valid and refills no quota, whatever `depth` and `whole` become. It can only be refused if the new policy lowers a source's quota. Taking a source out of `quotas` can do that, even if it has been forgotten.

### Rejecting and saving
- A record is rejected if, and only if, more of its fields count toward `max_overflow` than that allows. A rejected record is never passed to `save`. Any other is passed to `save` once, with the changes and the row that are returned.
- A record is never rejected if all of its fields have columns, and each value is null or fits its column.
- A rejected record leaves the schema exactly as it was, including its sightings. So does a `save` that fails.
- The returned changes are the only ones to the columns' names, types and sources, and each returned cell has its column's type.

### Memory and forgetting
- No new column has a name longer than `max_name`, and a schema remembers no such field name, other than those of its columns.
- However wide its records, a schema holds fewer unfamiliar names for a source than three times `memory` plus that source's quota.
- It also holds fewer than twice `memory` plus the number of fields in that source's largest overflow. Its `too_wide` names have this second bound again, and are all names of columns.
- Once a source is forgotten, the schema holds no sightings for it, toward new columns or wider ones, until it sends again. The columns, the policy, every source's quota and every other source's sightings are exactly as they were.
- Forgetting a source changes nothing at all if it has had no record accepted since the schema began, or since it was last forgotten.

[proved.stet](proved.stet) has the laws about `save`, restarts, and any mix of records and forgotten sources.

### Where the proofs stop
- They begin at a `Record` and end at what `save` is given. They don't cover reading or writing JSON, or what your database does. So it's only tested that no number is rounded as it's read, and that a row is the same once it's written as JSON and loaded again.
- A nested value is JSON text. So reading an object's members, deciding that they can't be read, and writing them out as an object again are only tested. What happens to the members in between is proved.
- `accept_with` is proved with three stand-ins for your `save`: one that does nothing, one that may fail, and one that also records what it's given.

## What's only tested
`stet test --thorough --scripts` runs the tests. They check the following, which no proof covers.
- That the earliest fields in a record get the last of a quota, and the last of a table's room.
- The numbers that `Rejected` gives.
- Reading and writing JSON, its numbers and `opened`, and that a `json` cell loads back at any depth.
- That columns stay in the order that they were added, as records are accepted.
- That an opened object's members take its place in the record's order, the order of `opened`, what's in `unopened`, and what `row.get` gives for an opened object. Those are tried against a plain model, on trees whose names clash.
- What's rebuilt from an odd row that no schema made, and that it doesn't crash. Each index and lookup in putting its members back is proved safe.
- That an object of 100,000 members, or 100,000 small objects, is accepted and rebuilt. [test/flood.stet](test/flood.stet) does both in seconds.
- That a record of a million new names is accepted in seconds, which test/flood.stet tries.
- That forgetting is quick among 100,000 sources, which test/flood.stet also tries. That the memory is really freed was measured by hand: 1,000 sources that each sent 5,000 names and were forgotten in turn took 4 MB at most.
- That a field which got a cell gets one again if its record is resent, and still has that field.
- Whole streams, against a plain model and a stand-in database. They have failed saves, restarts under new policies, forgotten sources, sources with their own quotas, full tables, wide records, long names, widenings, opened objects, and memory that fills up.

## What's checked at run time
`Number.from_float` takes only finite numbers, a policy's numbers have to be in range, and a counter panics rather than overflow.
