# Notes

## Rules that must always hold
1. No passenger is sold a connection that's too short, or that a `never` entry governs, however long the layover. With a terminal or another detail unknown, it's approved only if it works for every possibility. A missing origin or destination may be any other airport, listed or not, in any country, listed or not. So every country has unlisted airports, the connecting airport's own included.
2. Exactly the minimum time is enough.
3. Of the entries that match, the one that names the more important field governs, in whatever order the entries were listed.
4. A canceled exception never governs where it's canceled, and still applies everywhere else.
5. The bounds are honest: they come only from entries that have minutes, no possibility that has minutes is outside them, and each is the time of a real possibility. They stay exact even where an awkward book makes that slow.
6. Entries that tie and disagree about some connection are refused at loading, even if a more important entry hides the tie. `never` agrees only with `never`.
7. A misspelled airport, terminal, origin, destination or entry's country is an error, and never gets the default time.
8. No bound, no `never` in an answer and no refused tie rests on an impossible flight, such as a domestic one from abroad.
9. When a book loads, every line under a header that isn't blank or an empty row is one airport or one entry of that book.
10. A year outside 1000 to 9999 is an error, in a question or an entry, so 27 for 2027 never gets an answer.

## Other rules
SPEC.md and README.md give the rest.

### Entries
- A cancellation only switches its exception off, whatever the importance of the cancellation's own fields. The next best entry then governs. A cancellation doesn't itself forbid a connection, though that next entry may.
- A narrower range doesn't beat a wider one. Only which fields an entry names counts, so flights 100-199 and flights 150-159 tie. Cancel the wide entry for 150-159 to make room for the narrow one.
- A book without countries may still have origins and destinations, in its entries and its questions. A `country` column whose cells are all empty makes such a book.

### Questions
- A missing carrier may be any carrier, and a missing flight number any from 1 to 9999. In Go, the date of a zero `time.Time` is missing.
- A layover is never rounded up, and one that's negative is too short.
- If several `never` entries could govern and tie for the most important, the one whose id sorts first is named.
- A question with several faults is refused for one of them, and a malformed detail comes before any other. An empty connecting airport is malformed.

### Tables
- An unknown or repeated column is refused, since skipping it would drop a condition.
- Spaces and tabs around a cell's text are ignored, in the header too. As in any strict CSV, nothing may stand outside a cell's quotes.
- A line break is an LF or a CR, in the header too. Unicode's other line separators are just text.
- An empty row is skipped above the header too. Its cells may be quoted, and may hold tabs.
- An empty file is refused. Two tables with headers and no rows make a book with no airports.
- Loading stops at the first fault that it finds.
