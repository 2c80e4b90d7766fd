# Notes

## Open questions
None.

## Rules that must always hold
In all of these notes, a member of an opened object is a field, under its full name. The opened object itself isn't one.

1. An accepted row stays valid, and rebuilds the record that I sent, with the same nesting, whatever its names are. That holds after I store and load it, however the schema grows, and whatever `depth` and `whole` become.
2. If I make the changes that I'm given, my table matches the schema and the stored form fits it.
3. A field gets a column after enough sightings, if the table has room, and no sooner. No column is added that takes a table past `max_columns`.
4. A column only changes to a type that holds every value that it could hold before, and not until one source has really sent `sightings` values that need that type.
5. No source adds more fields than its quota, however it nests them, and however often it's forgotten.
6. A rejected record changes nothing.
7. A record is never rejected if all of its fields have columns, and each value is null or fits its column.
8. If a lone source keeps sending one record, of typed values under new names that fit `max_name`, and has quota and room in the table for them all, it's never rejected, and every field gets its column.
9. Once a source is forgotten, none of its earlier sightings ever counts again, and every other source stands just where it did.
10. A schema remembers no name longer than `max_name`, other than those of its columns. However wide its records, it holds fewer unfamiliar names for a source than three times `memory` plus that source's quota.

## Other rules
- A null, or a number that neither an int64 nor a float64 holds, is always `untyped`, even if its field has a column or a long name. So a null differs from a field that wasn't sent.
- A float64 holds a decimal if it prints as that decimal. So it holds 0.1, but not 0.10000000000000001. It holds an integer in the int64 range only if it equals it exactly. It doesn't hold -9223372036854776000, since the float that prints so stands for the smallest int64.
- When a field gets its column, its earlier values stay in their rows' overflow.
- A `too_wide` value is a sighting for the narrowest type that its column could widen to and that holds it, and for no other.
- A column that's passed to `Schema.new` may have a name of any length.
- To let a source add more columns, raise its entry in `quotas` at a restart. `Schema.new` fails if a policy gives a source less than it has already used.
- A field's number is rebuilt with its value, but not always its spelling: 3.0 comes back as 3. Negative zero keeps its sign.
- A loaded row is rebuilt whatever its `opened` says. The order of those names, and any repeats, make no difference. One with no members is rebuilt as `{}`. One that's also a field makes the row invalid, and is read as that field, so that no value is lost.
- Neither `row.get` nor `unopened` looks inside a list, or inside any object that wasn't opened, including one in `whole`.
- `parse_record` refuses JSON that isn't an object, repeats a name or has half a surrogate pair. Below a value's first 99 levels, a repeated name is kept as it was written. `Value.parse` reads a value just as `parse_record` does.
- `parse_opened` refuses half a surrogate pair too.
