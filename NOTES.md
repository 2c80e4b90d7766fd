# Notes

## Open questions
- **When is a record rejected?** SPEC.md doesn't say. Here, only when more of its fields would go to the overflow than the caller's `max_overflow` allows. A source that has used up its quota isn't rejected for that: its unfamiliar fields go to the overflow, so that no event is lost.
- **Whose sightings count?** Here, each source's own. If they were pooled, one source could be charged for a field that others had been sending.
- **Are the members of a nested object fields?** Here, no. A list or an object is one value of one field.

## Rules that must always hold
1. A record that was accepted is still valid, and still means the same, however the schema grows.
2. The stored form and its overflow rebuild the record that I sent.
3. A column only changes to a type that holds every value that it could hold before.
4. No source adds more fields than its quota.
5. A rejected record changes nothing.
6. A field gets a column after enough sightings, and no sooner.
7. If I make the changes that I'm given, my table matches the schema and the stored form fits it.
