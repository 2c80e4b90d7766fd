# Notes

## Open questions
None.

## Rules that must always hold
1. A record that was accepted is still valid, and still means the same, however the schema grows.
2. A row that I store and load again rebuilds the record that I sent, with the same nesting, whatever its names are.
3. A column only changes to a type that holds every value that it could hold before.
4. No source adds more fields than its quota, however it nests them, and however often it's forgotten.
5. A rejected record changes nothing.
6. A field gets a column after enough sightings, if the table has room, and no sooner.
7. If I make the changes that I'm given, my table matches the schema and the stored form fits it.
8. If a lone source keeps sending one record, of typed values under new names that fit `max_name`, and has quota and room in the table for them all, it's never rejected, and every field gets its column.
9. No column widens until one source has really sent `sightings` values that need the wider type.
10. A schema remembers no name longer than `max_name`, other than those of its columns.
11. A row stays valid and rebuilds the same record, whatever `depth` and `whole` become later.
12. Forgetting one source changes nothing of where any other source stands.
13. No sighting from before a source was forgotten ever counts again.
14. A record is never rejected if all of its fields have columns, and each value is null or fits its column.
15. No column is added that takes a table past `max_columns`.
16. However wide its records, a schema holds fewer unfamiliar names for a source than three times `memory` plus that source's quota.

In all of these notes, a member of an opened object is a field, under its full name. The opened object itself isn't one.

## Other rules
- A record is rejected if, and only if, more of its fields count toward `max_overflow` than that allows. `too_wide` fields never count, and nor do `untyped` ones that have a column. `unfamiliar` and `table_full` fields share an allowance with the `untyped` ones that have no column and whose names fit `max_name`. Together they don't count, up to as many as the source would have quota left after the record's own new columns. The rest of the overflow does. A rejected record isn't a sighting.
- Sightings are each source's own. `too_wide` and unfamiliar fields each have their own `memory`.
- Of a record's fields that overflow as `unfamiliar`, `over_quota` or `table_full`, only the earliest are sightings: as many as `memory`, or as the source's whole quota if that's more. A field that gets its column in that record isn't one of them, and gets it however late it comes.
- An object is opened if, and only if, it's within `depth` levels, it has a member, its full name isn't in `whole` and has fewer bytes than `max_name`, nothing beside it has a name that begins with its own name and a dot, and each member's value can be read by itself. Any other object, and every list, is one value of one field.
- `unopened` only looks at a record's own fields and the members of opened objects. So it never lists what's inside a list, or inside any object that wasn't opened, including one in `whole`.
- A loaded row is rebuilt whatever its `opened` says. The order of those names, and any repeats, make no difference. One with no members is rebuilt as `{}`. One that's also a field makes the row invalid, and is read as that field, so that no value is lost.
- `row.get` doesn't look inside an object that wasn't opened.
- A rebuilt record has the same names and values, but not always the same order of fields or members, or the same spelling of a number: 3.0 comes back as 3. Negative zero keeps its sign.
- A null always goes to the overflow, so that it differs from a field that wasn't sent. So does a number that neither an int64 nor a float64 holds. Both are `untyped`, and neither is a sighting.
- A float64 holds a decimal if it prints as that decimal. So it holds 0.1, but not 0.10000000000000001. It holds an integer in the int64 range only if it equals it exactly. It doesn't hold -9223372036854776000, since the float that prints so stands for the smallest int64.
- A new column gets the narrowest type that holds the current value and has enough sightings. The earlier values stay in their rows' overflow.
- If a record has more fields ready than its source has quota left, or than the table has room for, the earliest in the record get the columns. The rest are `over_quota` if that leaves the source no quota, and otherwise `table_full`. Either is a sighting as an `unfamiliar` field is, and costs no quota.
- A value that its column could only hold by widening is a sighting for the narrowest type that would do, and for no other. It's `too_wide` until its source has sent `sightings` of them for that type. What was sent before the field had its column doesn't count.
- Any source may use or widen any column, at no cost to its quota.
- A field with no column, whose name has more than `max_name` bytes of UTF-8, is `long_name` and is never a sighting. If no type holds its value, it's `untyped` instead. A column that's passed to `Schema.new` may have a name of any length.
- A quota never refills, even if its source is forgotten. To let a source add more, raise its entry in `quotas` at a restart. `Schema.new` fails if a policy gives a source less than it has already used.
- Forgetting a source, by its exact name, drops its sightings of both kinds and frees their memory. The columns and the policy stay as they are. It can't fail, does nothing if the source has no sightings, and takes no longer for there being many other sources.
- Sightings don't survive a restart, which only delays a new column or a widening.
- `parse_record` refuses JSON that isn't an object, repeats a name or has half a surrogate pair. Below a value's first 99 levels, a repeated name is kept as it was written. `Value.parse` reads a value just as `parse_record` does.
- `parse_opened` refuses half a surrogate pair too, and anything that isn't a JSON list of strings.
