# Enough Time to Connect

A library of airports' minimum connection times, for a booking site that's written in Go. It compiles defaults, exceptions and cancellations into a book. Given two flights, it returns the minutes required and the entry that governs. If details are missing, it returns the shortest and longest possibilities, and approves a layover only if it's enough for all of them.

## Build it and try it
You need Stet, Go and a C compiler.

    stet release connections.stet --lib c -o hosts/go/lib
    go run -C hosts/go ./booking

That runs [a small caller](hosts/go/booking/main.go) on two made-up airports:

    ARRIVES  FROM      TO        LAYOVER  VERDICT    NEEDS
    Jun 30   QX101 T1  QX202 T2  35       approved   35 (qx-express)
    Jul 1    QX103 T1  QX204 T2  35       too short  60 (zza-default)
    Jun 30   QX810 T1  QX206 T2  70       too short  75 (qx-long-haul)
    Jun 30   ZB310 T1  QX206 T?  70       depends    60 (zza-default) to 90 (bus-to-3)
    Jun 30   ZB310 T1  QX208 T?  90       approved   60 (zza-default) to 90 (bus-to-3)

`test/hosts.sh` builds the library and runs the Go tests.

## Call it from Go
In your module, run `go mod edit -require example.com/connections@v0.0.0 -replace example.com/connections=DIR/hosts/go`, where DIR is this folder.

```go
package main

import (
	"fmt"
	"log"
	"time"

	mct "example.com/connections"
)

const airports = `airport,terminals
ZZA,1 2 3`

const entries = `id,airport,minutes,outbound_terminal
zza-default,ZZA,60,
bus-to-3,ZZA,90,3`

func main() {
	// All seven fields, with the most important first.
	book, err := mct.Load([]mct.Field{
		mct.InboundFlight, mct.OutboundFlight, mct.InboundCarrier, mct.OutboundCarrier,
		mct.InboundTerminal, mct.OutboundTerminal, mct.ArrivalDate,
	}, []byte(airports), []byte(entries))
	if err != nil {
		log.Fatal(err)
	}
	defer book.Close()

	decision, err := book.Check(mct.Connection{
		Airport:  "ZZA",
		Inbound:  mct.Flight{Carrier: "ZB", Number: 310, Terminal: "1"},
		Outbound: mct.Flight{Carrier: "QX", Number: 206}, // Its terminal isn't known yet.
		Date:     mct.Date{Year: 2027, Month: time.June, Day: 30},
	}, 70*time.Minute)
	if err != nil {
		log.Fatal(err)
	}

	// Prints: false {zza-default 60} {bus-to-3 90}
	fmt.Println(decision.Verdict == mct.Approved, decision.Shortest, decision.Longest)
}
```

Sell a connection only if it's `Approved`. `Depends` means that the layover is enough for only some of the possibilities, and `TooShort` for none. `book.Requirement` gives the times without a layover. Any detail but the airport may be left out. Goroutines can share a book.

## The tables
Both are CSV in UTF-8, with a header row, and may have a `note` column. Codes are capital letters and digits.

The airports table has the columns `airport` and `terminals`, with spaces between the terminals. The entries table has these, and can leave out those that it doesn't use:

| Column | What it holds |
|-|-|
| `id`, `airport` | A name that no other entry has, and the entry's airport |
| `minutes` or `cancels` | The minimum time, or the id of an exception to switch off where this entry matches |
| `inbound_carrier`, `outbound_carrier` | A code |
| `inbound_terminal`, `outbound_terminal` | One of the airport's terminals |
| `inbound_flight`, `outbound_flight` | A number from 1 to 9999, or a range such as `100-199` |
| `first_date`, `last_date` | Dates such as `2027-07-01`, of the inbound flight's local arrival. Either may be empty |

An empty condition matches anything, and ranges include both ends. Each airport needs a default, which is an entry with minutes and no conditions.

Between two entries that match, the most important field that only one of them names decides. If they name the same fields and have different minutes, `Load` fails with `ErrConflictingTie`, their ids and a connection that shows the conflict.

## What's proved
These hold for every call that returns an answer.
- Filling in a terminal or any other missing detail never takes back an approval, never gives a time outside the earlier bounds, and never changes an exact answer.
- A layover is approved exactly when it's at least the longest possibility, so exactly the minimum is enough.
- An entry that names the more important field gets the higher rank.

Loading turns entries into ranked sets of connections, with holes where they're canceled. Of those compiled entries:
- The one that governs has the highest rank of those that match and aren't canceled there. The index never misses one.
- Each bound comes from an entry that really governs some possibility, and no possibility is outside the bounds.
- A loaded book has no conflicting tie, and each tie that's reported is real.

## What's only tested
- Turning entries and flights into those sets, and the entry that was found into an answer. That includes seeing which fields an entry names, putting each cancellation on its target, and refusing unknown airports and terminals. 1,500 random books are compared with a model that tries every connection.
- Reading the CSV, and the Go package, including its use by several goroutines at once.
- That a call finishes without a panic. If one did panic, Go would get `ErrStopped`, and no approval.

Codes, flight numbers and dates are checked on every call.

## Speed
One airport with 100,000 entries loads in 0.4 s. From Go, a lookup there takes about 10 µs, or 40 µs with both terminals unknown, or 0.1 s with nothing known but the airport. Exact bounds cost more as more is missing: with neither flight number known, and thousands of single-flight entries on each side, a lookup took 4 s.

## Where things are
| Path | What it has |
|-|-|
| connections.stet | The book, and the calls that Go makes |
| entries.stet, tables.stet, problems.stet | The input, its CSV form, and the errors |
| compile.stet, importance.stet, numbering.stet | Checking entries, ranking them and turning them into regions |
| core/ | Regions, the index, and the searches for bounds and ties |
| proved.stet, model.tests | The laws about filling in details, and the slow model |
| hosts/go/ | The Go package, and the caller in booking/ |
