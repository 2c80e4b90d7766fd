# Reviews

## 2027-01-08, at 609045d
**No bug was found.**

### What was tried
All of it went through callers that aren't committed, in optimized builds.
- 3,000 streams of 80 steps, against a model in Python. They had clashing, empty, dotted and escaped names, rejections, failed saves, forgotten sources and restarts under new policies. Every row was also written out, cast to its columns' final types, loaded and rebuilt. Every answer agreed.
- 324,000 numbers, against exact decimals, at the edges of each type and in many spellings. Also numbers and exponents of a million digits.
- Records with a million fields, a million levels, or megabytes of escapes or dots. Each was accepted, loaded and rebuilt in under 4 s. Also a repeated name at each depth from 90 to 124, and bad JSON 200 levels down.
- A million sources coming and going, among 10 to a million others, in 1.1 to 1.8 s. Forgetting 1,000 sources of 5,000 names each, between sources that stay, took 13 MB at most. With 100,000 columns, `quotas` and `whole` names, records took 1.3 times as long as with 10.

### For the owner to decide
Each of these follows README.md or NOTES.md, but could hurt a user. Unless it says otherwise, `sightings` is 3, `quota` is 9 and `max_overflow` is 0. Where a record is rejected, it would have gone to the overflow if there were no `max_overflow`.

1. **One source can fix a column's type for everyone, for good.** The source b sends `{"price":"4"}` three times, which adds price as text, and is then forgotten. Each `{"price":4}` from a is rejected.
2. **One stray value can still make a column of ids a float64, if it comes before the column does.** A source sends the ids 0.5, 1 and 2, and id is added as float64. The id 9007199254740993 is then rejected. An earlier ticket stopped this harm for widening, but not for adding.
3. **Some ordinary values count toward `max_overflow`.** With t as a float64 column, `{"t":null}` is rejected. So is `{"t":0.10000000000000001}`, which is 0.1 as C's `%.17g` prints it, and `{"t":1.7000000001234568e+18}`, which is a float of nanoseconds as Python prints it.
4. **Taking a forgotten source out of `quotas` can stop a restart.** With `sightings` 1 and `quota` 0, `quotas` gives trial 5. It adds a column, and is forgotten. `Schema.new` without that entry then fails with `QuotaTooLow`, so the entry has to stay as long as the column names that source.
5. **A forgotten source doesn't get its quota back,** though the ticket says that it starts over like one never seen. With `sightings` 1, `quota` 1 and no `max_overflow`, a adds x and is forgotten, and its `{"y":1}` is then `over_quota`. This is the open question in NOTES.md.
6. **One wide record can stay in memory until its source is forgotten.** With no `max_overflow`, a source sends a million one-off names in one record, and then 100,000 records with the same two fields. All million names still have their sighting, though `memory` is 10,000.
7. **A row that's loaded without `opened` is valid, and has the wrong shape.** With `sightings` 1 and `depth` 1, `{"a":{"b":1}}` comes back as `{"a.b":1}`. Nothing warns a collector that raises `depth` and keeps its old code for storing rows.
