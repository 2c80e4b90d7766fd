# Notes

## Open questions
- **When is a record rejected?** SPEC.md doesn't say. Here, only when more of its fields would go to the overflow than the caller's `max_overflow` allows. A source that has used up its quota isn't rejected for that alone: its unfamiliar fields go to the overflow, and count toward the limit. A rejected record isn't a sighting, so one with more new fields than the limit is rejected however often it's sent. The alternative is to count only the values that no column could ever take.
- **Whose sightings count?** Here, each source's own. If they were pooled, one source could be charged for a field that others had been sending.
- **Are the members of a nested object fields?** Here, no. A list or an object is one value of one field.
- **Should a name's length be limited?** Here, it isn't, so `memory` bounds how many names a source can make a schema hold, but not their bytes. The alternative is a limit in the policy, above which a field goes to the overflow and is never counted.
- **Should any source be able to widen a column?** Here, yes, at once and even with no quota. One stray 0.5 or -0 turns an int32 column of ids into a float64 for good, and ids that a float can't hold then overflow. The alternative is to ask for sightings or quota first.
- **Should a name that's repeated deep in a value be refused?** Here, only in the first 99 levels. This package keeps both, but a database that parses the JSON may drop one. The alternative is to refuse deeper values, and then any that are already stored wouldn't load.

## Rules that must always hold
1. A record that was accepted is still valid, and still means the same, however the schema grows.
2. The stored form and its overflow rebuild the record that I sent.
3. A column only changes to a type that holds every value that it could hold before.
4. No source adds more fields than its quota.
5. A rejected record changes nothing.
6. A field gets a column after enough sightings, and no sooner.
7. If I make the changes that I'm given, my table matches the schema and the stored form fits it.

## Other rules
- A rebuilt record has the same names and values, but not always the same order of fields, or the same spelling of a number: 3.0 comes back as 3. Negative zero keeps its sign.
- A null always goes to the overflow, so that it differs from a field that wasn't sent. So does a number that neither an int64 nor a float64 holds. Neither counts as a sighting, and both count toward `max_overflow`.
- A float64 holds a decimal if it prints as that decimal. So it holds 0.1, but not 0.10000000000000001. It holds an integer in the int64 range only if it equals it exactly. It doesn't hold -9223372036854776000, since the float that prints so stands for the smallest int64.
- A new column gets the narrowest type that holds the current value and has enough sightings. The earlier values stay in their rows' overflow.
- If a record has more fields ready than its source has quota left, the earliest in the record get the columns.
- Any source may use or widen any column, at no cost to its quota.
- A quota never refills. `Schema.new` fails if a policy gives a source less than it has already used.
- Sightings don't survive a restart, which only delays a field's column.
- `parse_record` refuses JSON that isn't an object, repeats a name or has half a surrogate pair. Below a value's first 99 levels, a repeated name is kept as it was written. `Value.parse` reads a value just as `parse_record` does.
