# Reviews

## 2027-01-08, at 609045d
**No bug was found.**

### What was tried
All of it went through callers that aren't committed, in optimized builds.
- 3,000 streams of 80 steps, against a model in Python. They had clashing, empty, dotted and escaped names, rejections, failed saves, forgotten sources and restarts under new policies. Every row was also written out, cast to its columns' final types, loaded and rebuilt. Every answer agreed.
- 324,000 numbers, against exact decimals, at the edges of each type and in many spellings. Also numbers and exponents of a million digits.
- Records with a million fields, a million levels, or megabytes of escapes or dots. Each was accepted, loaded and rebuilt in under 4 s. Also a repeated name at each depth from 90 to 124, and bad JSON 200 levels down.
- A million sources coming and going, among 10 to a million others, in 1.1 to 1.8 s. Forgetting 1,000 sources of 5,000 names each, between sources that stay, took 13 MB at most. With 100,000 columns, `quotas` and `whole` names, records took 1.3 times as long as with 10.

### For the owner to decide
Each of these follows README.md or NOTES.md, but could hurt a user. Unless it says otherwise, `sightings` is 3, `quota` is 9 and `max_overflow` is 0. Where a record is rejected, it would have gone to the overflow if there were no `max_overflow`.

1. **One source can fix a column's type for everyone, for good.** The source b sends `{"price":"4"}` three times, which adds price as text, and is then forgotten. Each `{"price":4}` from a is rejected.
2. **One stray value can still make a column of ids a float64, if it comes before the column does.** A source sends the ids 0.5, 1 and 2, and id is added as float64. The id 9007199254740993 is then rejected. An earlier ticket stopped this harm for widening, but not for adding.
3. **Some ordinary values count toward `max_overflow`.** With t as a float64 column, `{"t":null}` is rejected. So is `{"t":0.10000000000000001}`, which is 0.1 as C's `%.17g` prints it, and `{"t":1.7000000001234568e+18}`, which is a float of nanoseconds as Python prints it.
4. **Taking a forgotten source out of `quotas` can stop a restart.** With `sightings` 1 and `quota` 0, `quotas` gives trial 5. It adds a column, and is forgotten. `Schema.new` without that entry then fails with `QuotaTooLow`, so the entry has to stay as long as the column names that source.
5. **A forgotten source doesn't get its quota back,** though the ticket says that it starts over like one never seen. With `sightings` 1, `quota` 1 and no `max_overflow`, a adds x and is forgotten, and its `{"y":1}` is then `over_quota`. This is the open question in NOTES.md.
6. **One wide record can stay in memory until its source is forgotten.** With no `max_overflow`, a source sends a million one-off names in one record, and then 100,000 records with the same two fields. All million names still have their sighting, though `memory` is 10,000.
7. **A row that's loaded without `opened` is valid, and has the wrong shape.** With `sightings` 1 and `depth` 1, `{"a":{"b":1}}` comes back as `{"a.b":1}`. Nothing warns a collector that raises `depth` and keeps its old code for storing rows.

## 2027-01-08, at 7535714
**No bug was found.** This review looked where the one above didn't.

### What was tried
All of it ran in a separate project that took the package by `stet add`. README.md's three examples pass there.
- 197,000 JSON texts, many of them damaged or cut short, against a strict reader in Python. They had bad UTF-8, byte-order marks, NULs, half surrogates and text that only looks like one, and some were over 99 levels deep. `parse_record`, `Value.parse`, `parse_opened` and `Number.parse` agreed on every one. The 90,000 good records were stored, loaded and rebuilt at `depth` 0, 1, 2 or 16, and `row.get` gave each of their 82,000 opened objects.
- 5 million floats from random bits, and the edges of every exponent, made by `Number.from_float`. Each finite one was written and read back with the same bits.
- Records of 50,000 and 200,000 names that would collide in a weak hash, or were full of dots, or whose objects couldn't be opened. Time grew about in step with size. No attack on Stet's own hash was tried.
- A policy with every limit at its largest. With `memory` from 1 to the largest Int, 2 million one-off names took 1.4 to 1.7 s.
- 2 million each of rejections, failed saves and refused texts, from new sources, in no more memory than 10,000 took.
- 40 tasks that share one schema, which added just their sources' quotas. Also forgetting a source in a copy, and a `save` that another schema rejects.

### For the owner to decide
Each of these follows README.md or NOTES.md, but could hurt a user. Unless it says otherwise, `sightings` is 3, `quota` is 9 and there's no `max_overflow`.

8. **A column that the database refuses blocks its field's records.** With a `save` that refuses a NUL in a column's name, `{"a\u0000b":"x\u0000"}` is stored twice, and then fails each time, since the column is asked for again. A caller can't ask for that field to go to the overflow instead. A table's limit on columns would do the same. A text with a NUL gets a cell too, and README.md warns of neither.
9. **A dotted name beside an object takes its members out of their columns, with no warning.** With `depth` 1, service.name has a column. `{"service":{"name":"x"},"service.version":"1"}` gets no cell there. From the third time on, service is a json column and `reasons` is empty, so a query on service.name misses those rows.
10. **Rare strays add up to a widening, even from a source with no quota.** With id as an int32 column, guest has quota 0, and sends `{"id":0.5}` three times, with a million good ids between each and the next. The column widens to float64, and another source's id 9007199254740993 is then a `conflict`.
11. **A record that's retried counts each time.** One event with nine one-off names, delivered three times, uses its source's whole quota for good. The source's `{"price":4}` then never gets a column.
12. **Large floats that happen to be whole make a column that never takes a fraction.** 3000000000.0, 3000000001.0 and 3000000002.0 add t as int64. Then 3000000002.5 is a `conflict`, however often it's sent.
13. **Opening an object can make a record 27 times as large.** With `depth` 1 and `quota` 0, an object with a name of 255 bytes has the members `"0":1` to `"99999":1`. That record of 1 MB gives an overflow of 27 MB, and accepting and encoding it took 139 MB. With `depth` 0, those are 1 MB and 13 MB at most. README.md says to limit a record's bytes, but doesn't mention this.
