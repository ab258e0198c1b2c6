# Notes

## Open questions
None.

## Rules that must always hold
1. No passenger is sold a connection that's too short. With a terminal or another detail unknown, it's approved only if it works for every possibility. With an origin or a destination missing, that's wherever the flights come from and go to.
2. Exactly the minimum time is enough.
3. Of the entries that match, the one that names the more important field governs, in whatever order the entries were listed.
4. A canceled exception never governs where it's canceled, and still applies everywhere else.
5. The bounds are honest: no possibility is outside them, and each is the time of a real possibility. They stay exact even where an awkward book makes that slow.
6. Entries that tie and disagree about some connection are refused at loading, even if a more important entry hides the tie.
7. A misspelled airport, terminal, origin, destination or entry's country is an error, and never gets the default time.
8. No bound and no refused tie rests on an impossible flight, such as a domestic one from abroad.

## Other rules
- The date that counts is the day on which the inbound flight arrives, in the airport's local time.
- A cancellation only switches its exception off, wherever the cancellation's own conditions match and whatever the importance of their fields. The next best entry then governs. It never forbids a connection. A default or another cancellation can't be canceled.
- A narrower range doesn't beat a wider one. Only which fields an entry names counts, so flights 100-199 and flights 150-159 tie. Cancel the wide entry for 150-159 to make room for the narrow one.
- There's no list of carriers, so any well-formed code is a carrier.
- A missing origin or destination may be any other airport, listed or not, in any country, listed or not. So every country has unlisted airports, the connecting airport's own included.
- A book without countries may still have origins and destinations, in its entries and its questions.
- A `country` column whose cells are all empty makes a book without countries.
- A question with several faults is refused for one of them, and a malformed detail comes before any other. An empty connecting airport is malformed.
- A missing carrier may be any carrier, a missing flight number any from 1 to 9999, and a missing date any day. In Go, the date of a zero `time.Time` is missing.
- A range of flights with no carrier applies to every carrier's flights.
- If tied entries agree on the minutes, the one whose id sorts first is reported.
- An answer is exact only if a single entry can govern. If several can and they have the same minutes, it has equal bounds and isn't exact.
- A cancellation is refused if no connection that can exist could match both it and its target.
- A layover is never rounded up, and one that's negative is too short.
- An unknown or repeated CSV column is refused, since skipping it would drop a condition. Spaces around a cell's text are ignored, in the header too. As in any strict CSV, nothing may stand outside a cell's quotes.
- An empty file is refused. Two tables with headers and no rows make a book with no airports.
- Loading stops at the first fault that it finds.
