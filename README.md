# Enough Time to Connect

This library tells an airline's booking site whether a passenger has enough time to change flights. You load the airports' minimum connection times from two CSV tables, and then ask about a pair of flights and the layover between them. If some details aren't known yet, such as a terminal, the library approves the connection only if it works whatever they turn out to be. It's written in Stet, and you call it from Go. Searching for flights and selling them are left to your site.

## The words that it uses
- A **connection** is a change from an inbound flight to an outbound flight at one airport. The inbound flight comes from the **origin**, and the outbound flight goes to the **destination**.
- An **entry** is one row of an airport's rules, with an id of its own. It may have conditions on a connection's **fields**, such as the carrier, the terminal or the date. It **matches** a connection that meets all of those conditions.
- A **default** is an entry with a number of minutes and no conditions, so it matches every connection at its airport.
- An **exception** is an entry with at least one condition. It gives a number of minutes, which may be more or fewer than the default's, or it says `never`, which forbids the connection.
- A **cancellation** is an entry that switches one exception off, wherever the cancellation itself matches.
- The **order** is your list of the fields, with the most important first. An entry **names** a field if it has a condition on it. Between two entries, the first field in the order that only one of them names makes that one the more important.
- An entry **governs** a connection if it's the most important one that matches and isn't canceled there. That entry alone decides how much time is needed.
- A **possibility** is one way to fill in the details that a question leaves out.
- A **book** is a set of airports, their entries and an order, once they've been loaded.

## Load a book and check a connection
You need Stet, Go and a C compiler. First build the library, in this folder:

    stet release connections.stet --lib c -o hosts/go/lib

Then make a Go module in an empty folder. Write the path of this folder in place of DIR:

    go mod init example.com/site
    go mod edit -require example.com/connections@v0.0.0 -replace example.com/connections=DIR/hosts/go

Save this program there as main.go, and run it with `go run .`:

```go
package main

import (
	"fmt"
	"log"
	"time"

	mct "example.com/connections"
)

const airports = `airport,country,terminals
ZZA,XA,1 2 3
ZZB,XA,
ZZP,XB,
ZZQ,XB,`

// ZZA has a default and three exceptions.
const entries = `id,airport,minutes,outbound_terminal,inbound_status,origin
zza-default,ZZA,60,,,
bus-to-3,ZZA,90,3,,
passports,ZZA,80,,international,
precleared,ZZA,65,,,ZZP`

func main() {
	// The most important field is first.
	order := []mct.Field{
		mct.InboundFlight, mct.OutboundFlight, mct.InboundCarrier, mct.OutboundCarrier,
		mct.InboundTerminal, mct.OutboundTerminal, mct.Origin, mct.InboundStatus, mct.ArrivalDate,
	}
	book, err := mct.Load(order, []byte(airports), []byte(entries))
	if err != nil {
		log.Fatal(err)
	}
	defer book.Close()

	// An empty terminal is one that isn't known yet.
	for _, terminal := range []string{"2", "3", ""} {
		decision, err := book.Check(mct.Connection{
			Airport:     "ZZA",
			Origin:      "ZZP",
			Destination: "ZZB",
			Inbound:     mct.Flight{Carrier: "ZB", Number: 310, Terminal: "1"},
			Outbound:    mct.Flight{Carrier: "QX", Number: 206, Terminal: terminal},
			Date:        mct.Date{Year: 2027, Month: time.June, Day: 30},
		}, 70*time.Minute)
		if err != nil {
			log.Fatal(err)
		}
		fmt.Printf("terminal %q: %v, needs %v to %v\n", terminal, decision.Verdict, decision.Shortest, decision.Longest)
	}
}
```

It prints this:

```text
terminal "2": approved, needs {precleared 65} to {precleared 65}
terminal "3": too short, needs {bus-to-3 90} to {bus-to-3 90}
terminal "": depends, needs {precleared 65} to {bus-to-3 90}
```

From terminal 2, both `passports` and `precleared` match, and `precleared` governs because the origin comes before the status in the order. From terminal 3, `bus-to-3` governs, because the terminal comes before both. With the terminal unknown, either could govern, so 70 minutes may not be enough.

For a longer example, which also has cancellations and `never`, run `go run -C hosts/go ./booking` in this folder. That's [a small caller](hosts/go/booking/main.go), which decides which of a search's results may be sold.

## Questions and answers
A question has to give the connecting airport, and may leave out any other detail. Its date is the day on which the inbound flight arrives, in the airport's local time. A missing date may be any day in the years 1000 to 9999.

Give the origin and the destination, and the library works out their countries and each flight's status. A flight is domestic if its two airports share a country, and otherwise it's international. A missing origin or destination may be any other airport in the world, listed or not, in any country, listed or not.

`book.Check` returns one of four verdicts. **Sell a connection only if it's `Approved`.**

| Verdict | What it means |
|-|-|
| `Approved` | The layover is enough for every possibility. Exactly the minimum time is enough. |
| `Depends` | The layover is enough for only some of the possibilities. |
| `TooShort` | The layover is enough for none of them, though a longer one would do for some. |
| `Forbidden` | No layover would do for any of them. |

The answer also has the bounds, `Shortest` and `Longest`, each with its minutes and the id of its entry. `Exact` is true if only one entry can govern. If several can, the answer isn't exact, even if they have the same minutes or all say `never`. `book.Requirement` gives all of this without a layover or a verdict. Goroutines can share a book.

A forbidden connection isn't an error. Both `Check` and `Requirement` report it like this:

| `never` governs | `Forbidden` | `ForbiddenBy` | `Shortest` and `Longest` | Verdict |
|-|-|-|-|-|
| No possibility | false | Empty | The bounds | By those times |
| Some possibilities | false | A `never` entry's id | The bounds of the others | `TooShort` below the shortest time, and otherwise `Depends` |
| Every possibility | true | A `never` entry's id | Empty | `Forbidden` |

If several `never` entries could govern, `ForbiddenBy` names the most important.

**Don't sell by comparing a layover with `Longest`,** which leaves out what's forbidden. Use the verdict, and look at `Forbidden` before you show the times.

A question's error says what's at fault, and wraps one of these:

| Error | Cause |
|-|-|
| `ErrMalformed` | A detail is malformed, such as origin `zzp`, flight 10000, February 30 or a year outside 1000 to 9999 |
| `ErrUnknownAirport` | The connecting airport, the origin or the destination isn't listed |
| `ErrUnknownTerminal` | The airport has no such terminal |
| `ErrBadRoute` | The connecting airport has no terminals, or is also the origin or the destination |
| `ErrClosed` | The book is closed |
| `ErrStopped` | The library itself failed |

## The tables
Both tables are CSV in UTF-8, with a header row, and may have a `note` column. The codes of airports, countries, carriers and terminals are capital letters and digits.

**Each row is one line.** A cell that holds a line break is refused, in any column, quoted or not. That includes a real note of two lines, since nobody can tell it from two ditto marks (`"`) and the row between them. The error gives the line where the row begins. To put a quote in a note, quote the cell and double the mark, as in `"the ""fast"" lane"`.

Blank lines are skipped. So is a spreadsheet's empty row, which has the header's number of cells, all of them empty or only spaces. Both count in line numbers.

The airports table has the columns `airport` and `terminals`, with spaces between the terminals, and may have `country`, which is a code. Either every airport has a country or none has. An airport with a country may have no terminals, and flights then only come from it or go to it. It can have no entries.

The entries table has `id` and `airport`, and whichever of the others it uses:

| Column | What it holds |
|-|-|
| `id`, `airport` | A name that no other entry has, and the entry's airport |
| `minutes` or `cancels` | The minimum time or `never`, or the id of an exception to switch off where this entry matches |
| `inbound_carrier`, `outbound_carrier` | A code |
| `inbound_terminal`, `outbound_terminal` | One of the airport's terminals |
| `inbound_flight`, `outbound_flight` | A number from 1 to 9999, or a range such as `100-199` |
| `first_date`, `last_date` | Dates such as `2027-07-01`, of the inbound flight's local arrival, in the years 1000 to 9999. Either may be empty |
| `origin`, `destination` | A listed airport other than the entry's own |
| `origin_country`, `destination_country` | The country of some listed airport |
| `inbound_status`, `outbound_status` | `domestic` or `international`, in a book with countries |

An empty condition matches anything, so a range of flights with no carrier applies to every carrier's flights. Ranges include both ends. An entry is refused if its conditions contradict each other, such as an origin abroad with the status `domestic`.

Each airport with terminals needs a default. A cancellation has to name an exception at its own airport, so a default or another cancellation can't be canceled. It's refused if no connection that can exist would match both it and that exception.

`never` is in lower case, and needs a condition, even if its airport already has a default. Any number is just a number, 999 included. An entry that says `never` is an exception like any other, so it can be canceled, and a more important entry overrides it. Here, QX can connect to ZB only from flights 100 to 199, if flights come before carriers in the order:

    id,airport,minutes,inbound_carrier,outbound_carrier,inbound_flight
    base,ZZA,60,,,
    no-bags,ZZA,never,QX,ZB,
    escorted,ZZA,45,QX,ZB,100-199

## The order and ties
The order lists the seven fields for carriers, terminals, flights and the date, once each. It may also list `Origin`, `Destination`, `OriginCountry`, `DestinationCountry`, `InboundStatus` and `OutboundStatus`, once each and anywhere. An exception or a cancellation that names a field outside the order is refused. Naming an origin doesn't count as naming its country or status.

Two entries **tie** if they name the same fields, since the order can't choose between them. That's allowed if they never apply to the same connection. It's also allowed if they have the same minutes or both say `never`, and an answer then names the one whose id sorts first. Otherwise `Load` fails with `ErrConflictingTie`. The error gives their ids and a connection that shows the conflict, with its route where that matters. Any other fault in the tables or the order is `ErrBadData`.

## Limits
The library can't catch these mistakes for you, and each of them can approve a connection that shouldn't be sold:

- **A misspelled carrier isn't an error, and misses its exceptions.** There's no list of carriers, so any well-formed code is one. A question about XQ in place of QX may be approved with too little time, and an entry for XQ never applies to QX, even if it says `never`.
- **A misspelled country in the airports table is a new country.** If an airport has BX in place of XB, its flights miss the entries for XB.
- **A table that's cut short can load,** since CSV has no end mark. If the last row ends in `120` and the last byte is lost, that entry needs 12 minutes. Make sure that you have the whole file.
- **A cancellation with no conditions withdraws its exception everywhere,** without a warning. So one whose dates were left out lifts a `never` for good.
- **An overnight layover can leave from a terminal that closes on the next day,** because only the day of arrival counts. If a terminal closes on July 1, a passenger who arrives on June 30 can still be approved to leave from it. Such an entry has to start earlier, by as many days as your longest layover can span.
- **A more important entry overrides `never`,** without a warning. If carriers come before terminals in the order, a time for one carrier applies even at a terminal that's forbidden.

Reloading under load holds on to memory, even if each old book is closed. With 50,000 entries, 100 reloads took one process from 72 MB to about 850 MB. With `MALLOC_ARENA_MAX=2` in its environment, it reached at most about 210 MB.

Some lookups and some books are slow, and a call can't be interrupted. [Speed](#speed) says which.

## What's proved
Stet's compiler proves the statements below for every input. The proofs start from the airports and entries that were read from the CSV, and end at the answer that's handed to Go. Reading the CSV and the Go package are only tested.

[meaning.stet](meaning.stet) defines which entry governs a connection, and which books have to load. It follows SPEC.md, NOTES.md and this page, and calls none of the library's functions, so read it as part of the claims.

Only connections that can exist count as possibilities, so no flight is domestic from abroad or international from home. A missing origin or destination may be an unlisted airport, in any country.

**Loading**

Once its tables are read, a book loads exactly when all of these hold:
- The order has the seven required fields and any other that an entry names, once each.
- No airport or id is repeated, and no id is blank.
- All the airports have countries, or none has.
- An airport with terminals has a default. One without them has a country, and no entries.
- Each `never` entry has a condition.
- Entries name only listed airports, countries and terminals, and only routes that can exist. They name a status only in a book with countries.
- Each cancellation names an exception at its own airport, and some connection matches them both.
- No two entries tie and disagree about a connection.

If a book is refused for a tie, the two entries that the error names really do tie and disagree.

**Answers**
- A question with a malformed detail, such as a year outside 1000 to 9999, is refused, and the error names such a detail. Otherwise each detail is looked up just as it was given.
- A well-formed question gets an answer if its airport is listed and has terminals, any terminal that it gives is one of those, and any origin or destination is another listed airport. Otherwise it's refused, and the error names the airport or terminal at fault.
- With every detail known, the answer names the entry that governs, and gives its minutes or says that it forbids the connection.
- The entry that governs is the most important one that matches and isn't canceled there, in whatever order the entries were listed. Tied entries always agree, and the one whose id sorts first is named.
- With details missing, each bound is the time of a real possibility, and names the entry that governs it. Every possibility that isn't forbidden is within the bounds.
- An answer names a `never` entry exactly when some possibility is forbidden, and that entry governs one of them.
- An answer is marked exact when one entry governs every possibility, and only then.
- A layover is approved exactly when it's enough for every possibility. Exactly the minimum is enough.
- If a `never` entry governs any possibility, no layover is approved. Matching isn't the same as governing, so where a more important entry overrides `never`, the connection can be approved.
- The verdict is forbidden exactly when `never` entries govern every possibility. Otherwise it's too short exactly when the layover is enough for none.
- Filling in a missing detail with a valid value still gets an answer. It never takes back an approval, lifts a forbidden verdict, gives a time outside the earlier bounds, or changes an exact answer.

Loading a book, from any bytes at all, and answering a question always end, and never panic. That leaves out running out of memory or stack, and sets no limit on the time. All the proofs take Stet's own library on trust.

## What's only tested
These are checked by tests, on examples and on random input, and aren't proved:

- Tests check which CSV is accepted and what it's read as, and they check the Go package. They write 1,600 random books of up to four airports as CSV, half of them with routes and half drawn with `never`. Each is loaded and asked from Go, and compared with a slow model that tries every kind of connection. Another 6,000 are compared with a model in Stet. Neither model uses meaning.stet, so they also guard against a slip there.
- Each line under a header is one airport or one entry, unless it's blank or an empty row.
- The right codes, flight numbers, dates and minutes count as well formed. The claims share those types with the code, so they can't show this.
- Goroutines can share a book, and it can be closed while they use it.
- A refused book reports the right fault, errors have the right wording, and the connection that's given as an example of a tie really shows it, including its route.
- The order of the entries doesn't change which one a bound names, where several with the same minutes could govern.
- The most important `never` entry is the one that's named, where several could govern.
- A book of 100,000 entries fits in the stack and in memory, and hundreds of cancellations of one exception don't stall a lookup.
- A time for every pair of terminals and statuses doesn't stall a lookup, and ranges that keep entries apart don't stall loading.
- The program above prints what's shown.

## Speed
One airport with 100,000 entries loads in 0.5 s. From Go, a lookup there takes about 10 µs, or 30 µs with both terminals unknown, or 0.15 s with nothing known but the airport. It's about the same if some or all of the exceptions say `never`.

With 4,000 airports in 200 countries, and 100,000 entries for routes at one hub, loading takes under 1 s. A lookup that lacks only its terminals takes up to 50 µs, or 0.3 ms if the terminals lead the order. Give the route there, since a lookup without its origin or destination can take 50 ms. One without its carriers, flights and date can too.

A hub may have a time for every pair of terminals and statuses, above a default or a `never` that then governs nowhere. With 20,000 other exceptions, a lookup with only the airport takes about 30 ms, and with 100,000 about 0.15 s. 100,000 tied entries that don't overlap load in about 1 s, whichever of their ranges keep them apart.

Some books that were built to be awkward take far longer, and a call can't be interrupted:

| One airport has | The slow call | Time |
|-|-|-|
| 4,000 overlapping entries for inbound flights, which together hide 4,000 for outbound flights | A lookup with neither flight number | 15 s |
| 100 overlapping exceptions, with 10 cancellations each | A lookup with only the airport | Up to 10 s |
| 100,000 entries, many with overlapping ranges of flights and dates | A lookup with only the airport, or little more | Up to 25 s |
| 20,000 exceptions, all hidden by a set of entries that don't all name the same fields | A lookup with only the airport | 5 s |
| 16,000 tied entries that all overlap and agree | Loading | 4 s |
| One exception that's canceled to make room for each of 32,000 others | Loading | 4 s |

Twice the entries can take four times as long, or worse.

## Working on the library
[SPEC.md](SPEC.md) is the owner's brief, and [NOTES.md](NOTES.md) has the rules that must always hold, and the finer ones that this page leaves out. `stet prove --thorough` proves the claims, and `stet test --thorough --scripts` runs all the tests. To build the library and run just the Go tests, run `test/hosts.sh`.

| Path | What it has |
|-|-|
| connections.stet | The book, and the calls that Go makes |
| entries.stet, questions.stet, problems.stet | The entries, the questions and the errors |
| tables.stet, tables/ | The tables' columns, and reading their lines, rows and cells |
| compile.stet, importance.stet, numbering.stet | Checking entries, ranking them and turning them into regions |
| atlas.stet, routes.stet | Numbering the airports, so that a country or a status is a range of them |
| core/ | Axes and regions, the index and its cuts, and the searches for bounds, gaps, tilings and ties |
| meaning.stet, proved.stet | What the tables mean, and the laws in a passenger's terms |
| proofs/ | The lemmas that tie the code to that meaning |
| model.tests | The slow model in Stet |
| hosts/go/ | The Go package, its tests and its own slow model, and the caller in booking/ |
