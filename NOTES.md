# Notes

## Open questions
- **When is a record rejected?** SPEC.md doesn't say. Here, only when more of its fields would go to the overflow than the caller's `max_overflow` allows. A source that has used up its quota isn't rejected for that: its unfamiliar fields go to the overflow, so that no event is lost.
- **Whose sightings count?** Here, each source's own. If they were pooled, one source could be charged for a field that others had been sending.
- **Are the members of a nested object fields?** Here, no. A list or an object is one value of one field.

## Rules that must always hold
1. A record that was accepted is still valid, and still means the same, however the schema grows.
2. The stored form and its overflow rebuild the record that I sent.
3. A column only changes to a type that holds every value that it could hold before.
4. No source adds more fields than its quota.
5. A rejected record changes nothing.
6. A field gets a column after enough sightings, and no sooner.
7. If I make the changes that I'm given, my table matches the schema and the stored form fits it.

## Other rules
- A rebuilt record has the same names and values, but not always the same order of fields, or the same spelling of a number: 3.0 comes back as 3. Negative zero keeps its sign.
- A null always goes to the overflow, so that it differs from a field that wasn't sent. So does a number that neither an int64 nor a float64 holds. Neither counts as a sighting, and both count toward `max_overflow`.
- A float64 holds a decimal if it prints as that decimal. So it holds 0.1, but not 0.10000000000000001. It holds an integer in the int64 range only if it equals it exactly.
- A new column gets the narrowest type that holds the current value and has enough sightings. The earlier values stay in their rows' overflow.
- If a record has more fields ready than its source has quota left, the earliest in the record get the columns.
- Any source may use or widen any column, at no cost to its quota.
- A quota never refills. `Schema.new` fails if a policy gives a source less than it has already used.
- Sightings don't survive a restart, which only delays a field's column.
- `parse_record` refuses JSON that isn't an object, repeats a name or has half a surrogate pair. Below a value's first 99 levels, a repeated name is kept as it was written. `Value.parse` reads a value just as `parse_record` does.
