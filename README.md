# Enough Time to Connect

A library of airports' minimum connection times, for a booking site that's written in Go. It compiles defaults, exceptions and cancellations into a book. Given two flights, it returns the minutes required and the entry that governs, or says that the entry forbids the connection. If details are missing, it returns the shortest and longest possibilities, and approves a layover only if it's enough for all of them.

## Build it and try it
You need Stet, Go and a C compiler.

    stet release connections.stet --lib c -o hosts/go/lib
    go run -C hosts/go ./booking

That runs [a small caller](hosts/go/booking/main.go) on some made-up airports. Passengers from abroad go through passport control, unless they cleared it before boarding at ZZP. Terminal 2 has none, so no layover is enough for them there:

    ARRIVES  FROM          TO            LAYOVER  VERDICT    NEEDS
    Jun 30   ZZB QX101 T1  ZZC QX202 T2  35       approved   35 (qx-express)
    Jul 1    ZZB QX103 T1  ZZC QX204 T2  35       too short  60 (zza-default)
    Jun 30   ZZQ QX810 T1  ZZC QX206 T2  70       too short  100 (passports)
    Jun 30   ZZP QX820 T1  ZZC QX206 T2  70       approved   35 (qx-express)
    Jun 30   ??? QX830 T1  ZZC QX206 T2  70       depends    35 (qx-express) to 100 (passports)
    Jun 30   ZZB ZB310 T1  ZZC QX206 T?  70       depends    60 (zza-default) to 90 (bus-to-3)
    Jun 30   ZZB ZB310 T1  ZZC QX208 T?  90       approved   60 (zza-default) to 90 (bus-to-3)
    Jun 30   ZZQ QX812 T2  ZZC QX210 T2  1020     forbidden  never (no-passports)
    Jun 30   ZZQ QX814 T?  ZZC QX210 T2  1020     depends    100 (passports), or never (no-passports)

`test/hosts.sh` builds the library and runs the Go tests.

## Call it from Go
In your module, run `go mod edit -require example.com/connections@v0.0.0 -replace example.com/connections=DIR/hosts/go`, where DIR is this folder.

```go
package main

import (
	"fmt"
	"log"
	"time"

	mct "example.com/connections"
)

const airports = `airport,country,terminals
ZZA,XA,1 2 3
ZZB,XA,
ZZP,XB,
ZZQ,XB,`

const entries = `id,airport,minutes,outbound_terminal,inbound_status,origin
zza-default,ZZA,60,,,
bus-to-3,ZZA,90,3,,
passports,ZZA,80,,international,
precleared,ZZA,65,,,ZZP`

func main() {
	// The most important field is first.
	book, err := mct.Load([]mct.Field{
		mct.InboundFlight, mct.OutboundFlight, mct.InboundCarrier, mct.OutboundCarrier,
		mct.InboundTerminal, mct.OutboundTerminal, mct.Origin, mct.InboundStatus, mct.ArrivalDate,
	}, []byte(airports), []byte(entries))
	if err != nil {
		log.Fatal(err)
	}
	defer book.Close()

	decision, err := book.Check(mct.Connection{
		Airport:     "ZZA",
		Origin:      "ZZP",
		Destination: "ZZB",
		Inbound:     mct.Flight{Carrier: "ZB", Number: 310, Terminal: "1"},
		Outbound:    mct.Flight{Carrier: "QX", Number: 206}, // Its terminal isn't known yet.
		Date:        mct.Date{Year: 2027, Month: time.June, Day: 30},
	}, 70*time.Minute)
	if err != nil {
		log.Fatal(err)
	}

	// Prints: false {precleared 65} {bus-to-3 90}
	fmt.Println(decision.Verdict == mct.Approved, decision.Shortest, decision.Longest)
}
```

Sell a connection only if it's `Approved`. `Depends` means that the layover is enough for only some of the possibilities, and `TooShort` for none, though a longer one would do for some. `Forbidden` means that no layover would. `book.Requirement` gives the times without a layover. Any detail but the airport may be left out. Goroutines can share a book.

An exception with `never` for its minutes forbids the connections that it governs. That isn't an error, and both `Check` and `Requirement` say so:

| `never` governs | `Forbidden` | `ForbiddenBy` | `Shortest` and `Longest` | Verdict |
|-|-|-|-|-|
| No possibility | false | Empty | The bounds | By those times |
| Some possibilities | false | A `never` entry's id | The bounds of the others | `TooShort` below the shortest time, and otherwise `Depends` |
| Every possibility | true | A `never` entry's id | Empty | `Forbidden` |

**Don't sell by comparing a layover with `Longest`,** which leaves out what's forbidden. Use the verdict, and look at `Forbidden` before you show the times.

Give the route, and the library works out the rest. A flight is domestic if its two airports share a country, and otherwise international. A missing origin or destination may be any other airport in the world, listed or not, in any country, listed or not. A missing date may be any day in the years 1000 to 9999.

**A misspelled carrier isn't an error, and misses its exceptions,** since there's no list of carriers. A question about XQ in place of QX may be approved with too little time, and an entry for XQ never applies to QX.

A question's error says what's at fault, and wraps one of these:

| Error | Cause |
|-|-|
| `ErrMalformed` | A detail is malformed, such as origin `zzp`, flight 10000, February 30 or a year outside 1000 to 9999 |
| `ErrUnknownAirport` | The connecting airport, the origin or the destination isn't listed |
| `ErrUnknownTerminal` | The airport has no such terminal |
| `ErrBadRoute` | The connecting airport has no terminals, or is also the origin or the destination |
| `ErrClosed` | The book is closed |
| `ErrStopped` | The library itself failed |

## The tables
Both are CSV in UTF-8, with a header row, and may have a `note` column. Codes are capital letters and digits.

**Each row is one line.** A cell that holds a line break is refused, in any column, quoted or not. That includes a real note of two lines, since nobody can tell it from two ditto marks (`"`) and the row between them. The error gives the line where the row begins. To put a quote in a note, quote the cell and double the mark, as in `"the ""fast"" lane"`.

Blank lines are skipped. So is a spreadsheet's empty row, which has the header's number of cells, all of them empty or only spaces. Both count in line numbers.

The airports table has the columns `airport` and `terminals`, with spaces between the terminals, and may have `country`, which is a code. Either every airport has a country or none has. An airport with a country may have no terminals, and flights then only come from it or go to it. It can have no entries.

The entries table has `id` and `airport`, and whichever of the others it uses:

| Column | What it holds |
|-|-|
| `id`, `airport` | A name that no other entry has, and the entry's airport |
| `minutes` or `cancels` | The minimum time or `never`, or the id of an exception to switch off where this entry matches |
| `inbound_carrier`, `outbound_carrier` | A code |
| `inbound_terminal`, `outbound_terminal` | One of the airport's terminals |
| `inbound_flight`, `outbound_flight` | A number from 1 to 9999, or a range such as `100-199` |
| `first_date`, `last_date` | Dates such as `2027-07-01`, of the inbound flight's local arrival, in the years 1000 to 9999. Either may be empty |
| `origin`, `destination` | A listed airport other than the entry's own |
| `origin_country`, `destination_country` | The country of some listed airport |
| `inbound_status`, `outbound_status` | `domestic` or `international`, in a book with countries |

An empty condition matches anything, and ranges include both ends. Each airport with terminals needs a default, which is an entry with a number of minutes and no conditions. An entry is refused if its conditions contradict each other, such as an origin abroad with the status `domestic`.

`never` is in lower case, and needs a condition. Any number is just a number, 999 included. An entry that says `never` is an exception like any other, so it can be canceled, and a more important entry overrides it. Here, QX can connect to ZB only from flights 100 to 199, if flights come before carriers in the order:

    id,airport,minutes,inbound_carrier,outbound_carrier,inbound_flight
    base,ZZA,60,,,
    no-bags,ZZA,never,QX,ZB,
    escorted,ZZA,45,QX,ZB,100-199

The order lists the seven fields for carriers, terminals, flights and the date, once each. It may also list `Origin`, `Destination`, `OriginCountry`, `DestinationCountry`, `InboundStatus` and `OutboundStatus`, once each and anywhere. An exception or a cancellation that names a field outside the order is refused. Naming an origin doesn't count as naming its country or status.

Between two entries that match, the most important field that only one of them names decides. If they name the same fields and have different minutes, or only one says `never`, `Load` fails with `ErrConflictingTie`, their ids and a connection that shows the conflict, with its route where that matters.

## What's proved
The proofs start from the airports and entries that were read from the CSV, and end at the answer that's handed to Go. Reading the CSV and the Go package are only tested.

[meaning.stet](meaning.stet) defines which entry governs a connection, and which books have to load. It follows NOTES.md and calls none of the library's functions, so read it as part of the claims.

Below, a *possibility* is one way to fill in a question's missing details. Only connections that can exist count, so no flight is domestic from abroad or international from home. A missing origin or destination may be an unlisted airport, in any country.

**Loading**

Once its tables are read, a book loads exactly when all of these hold:
- The order has the seven required fields and any other that an entry names, once each.
- No airport or id is repeated, and no id is blank.
- All the airports have countries, or none has.
- An airport with terminals has a default. One without them has a country, and no entries.
- Each `never` entry has a condition.
- Entries name only listed airports, countries and terminals, and only routes that can exist. They name a status only in a book with countries.
- Each cancellation names an exception at its own airport, and some connection matches them both.
- No two entries tie and disagree about a connection.

If a book is refused for a tie, the two entries that the error names really do tie and disagree.

**Answers**
- A question with a malformed detail, such as a year outside 1000 to 9999, is refused, and the error names such a detail. Otherwise each detail is looked up just as it was given.
- A well-formed question gets an answer if its airport is listed and has terminals, any terminal that it gives is one of those, and any origin or destination is another listed airport. Otherwise it's refused, and the error names the airport or terminal at fault.
- With every detail known, the answer names the entry that governs, and gives its minutes or says that it forbids the connection.
- The entry that governs is the most important one that matches and isn't canceled there, in whatever order the entries were listed. Tied entries always agree, and the one whose id sorts first is named.
- With details missing, each bound is the time of a real possibility, and names the entry that governs it. Every possibility that isn't forbidden is within the bounds.
- An answer names a `never` entry exactly when some possibility is forbidden, and that entry governs one of them.
- An answer is marked exact when one entry governs every possibility, and only then.
- A layover is approved exactly when it's enough for every possibility. Exactly the minimum is enough.
- If a `never` entry governs any possibility, no layover is approved. Matching isn't the same as governing, so where a more important entry overrides `never`, the connection can be approved.
- The verdict is forbidden exactly when `never` entries govern every possibility. Otherwise it's too short exactly when the layover is enough for none.
- Filling in a missing detail with a valid value still gets an answer. It never takes back an approval, lifts a forbidden verdict, gives a time outside the earlier bounds, or changes an exact answer.

Loading a book, from any bytes at all, and answering a question always end, and never panic. That leaves out running out of memory or stack, and sets no limit on the time. All the proofs take Stet's own library on trust.

## What's only tested
- Which CSV is accepted and what it's read as, and the Go package. 1,600 random books of up to four airports, half of them with routes and half drawn with `never`, are written as CSV, loaded and asked from Go, and compared with a model that tries every kind of connection. Another 6,000 are compared with a model in Stet. Neither model uses meaning.stet, so they also guard against a slip there.
- That each line under a header is one airport or one entry, unless it's blank or an empty row.
- Which codes, flight numbers, dates and minutes are well formed, since the claims share those types with the code.
- Sharing a book between goroutines, and closing it while they use it.
- Which fault a refused book reports, the wording of errors, and the connection that's given as an example of a tie, including its route.
- That the order of the entries doesn't change which one a bound names, where several with the same minutes could govern.
- That the most important `never` entry is the one that's named, where several could govern.
- That a book of 100,000 entries fits in the stack and in memory, and that hundreds of cancellations of one exception don't stall a lookup.
- That a full table of terminals and statuses doesn't stall a lookup, and that ranges which keep entries apart don't stall loading.

## Speed
One airport with 100,000 entries loads in 0.5 s. From Go, a lookup there takes about 10 µs, or 30 µs with both terminals unknown, or 0.15 s with nothing known but the airport. It's about the same if some or all of the exceptions say `never`.

With 4,000 airports in 200 countries, and 100,000 entries for routes at one hub, loading takes under 1 s. A lookup that lacks only its terminals takes up to 50 µs, or 0.3 ms if the terminals lead the order. Give the route there, since a lookup without its origin or destination can take 50 ms. One without its carriers, flights and date can too.

A hub may have a time for every pair of terminals and statuses, above a default or a `never` that then governs nowhere. With 20,000 other exceptions, a lookup with only the airport takes about 30 ms, and with 100,000 about 0.15 s. 100,000 tied entries that don't overlap load in about 1 s, whichever of their ranges keep them apart.

Some books that were built to be awkward take far longer, and a call can't be interrupted:

| One airport has | The slow call | Time |
|-|-|-|
| 4,000 overlapping entries for inbound flights, which together hide 4,000 for outbound flights | A lookup with neither flight number | 15 s |
| 100 overlapping exceptions, with 10 cancellations each | A lookup with only the airport | Up to 10 s |
| 100,000 entries, many with overlapping ranges of flights and dates | A lookup with only the airport, or little more | Up to 25 s |
| 20,000 exceptions, all hidden by a table whose rows don't all name the same fields | A lookup with only the airport | 5 s |
| 16,000 tied entries that all overlap and agree | Loading | 4 s |
| One exception that's canceled to make room for each of 32,000 others | Loading | 4 s |

Twice the entries can take four times as long, or worse.

## Where things are
| Path | What it has |
|-|-|
| connections.stet | The book, and the calls that Go makes |
| entries.stet, tables.stet, questions.stet, problems.stet | The entries, their CSV form, the questions, and the errors |
| compile.stet, importance.stet, numbering.stet | Checking entries, ranking them and turning them into regions |
| atlas.stet, routes.stet | Numbering the airports, so that a country or a status is a range of them |
| core/ | Regions, the index and its cuts, and the searches for bounds and ties |
| meaning.stet, proved.stet | What the tables mean, and the laws in a passenger's terms |
| proofs/ | The lemmas that tie the code to that meaning |
| model.tests | The slow model in Stet |
| hosts/go/ | The Go package, its own slow model, and the caller in booking/ |
