# Notes

## Open questions
SPEC.md leaves these open. Each has the answer that the library gives today.

- **Which date counts for an overnight connection?** The day on which the inbound flight arrives, in the airport's local time.
- **What does a cancellation do?** It names one exception and switches it off wherever the cancellation's own conditions match, whatever the importance of their fields. The next best entry then governs. It never forbids a connection. A default or another cancellation can't be canceled.
- **Does a narrower range beat a wider one?** No. Only which fields an entry names counts, so flights 100-199 and flights 150-159 tie. Cancel the wide entry for 150-159 to make room for the narrow one.
- **Is a tie refused if a more important entry hides it?** Yes, since it would come to light as soon as that entry was withdrawn.
- **Should a misspelled carrier be an error?** It isn't, since there's no list of carriers. A question about XQ in place of QX gets the entries that name no carrier, which may be too short a time, and an entry for XQ never applies to QX. A table of carriers would catch both.
- **May a lookup give up on exact bounds to save time?** No, so with flight numbers missing, an awkward book can take seconds (README.md, Speed). With a limit on its work, it could fail, or give wider bounds that are still safe but break rule 5.

## Rules that must always hold
1. No passenger is sold a connection that's too short. With a terminal or another detail unknown, it's approved only if it works for every possibility.
2. Exactly the minimum time is enough.
3. Of the entries that match, the one that names the more important field governs, in whatever order the entries were listed.
4. A canceled exception never governs where it's canceled, and still applies everywhere else.
5. The bounds are honest: no possibility is outside them, and each is the time of a real possibility.
6. Entries that tie and disagree about some connection are refused at loading.
7. A misspelled airport or terminal is an error, and never gets the default time.

## Other rules
- A missing carrier may be any carrier, a missing flight number any from 1 to 9999, and a missing date any day. In Go, the date of a zero `time.Time` is missing.
- A range of flights with no carrier applies to every carrier's flights.
- If tied entries agree on the minutes, the one whose id sorts first is reported.
- An answer is exact only if a single entry can govern. If several can and they have the same minutes, it has equal bounds and isn't exact.
- A cancellation is refused if no connection could match both it and its target.
- A layover is never rounded up, and one that's negative is too short.
- An unknown or repeated CSV column is refused, since skipping it would drop a condition. Spaces around a cell's text are ignored, in the header too. As in any strict CSV, nothing may stand outside a cell's quotes.
- An empty file is refused. Two tables with headers and no rows make a book with no airports.
- Loading stops at the first fault that it finds.
