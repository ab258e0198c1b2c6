# Enough Time to Connect

A library of airports' minimum connection times, for a booking site that's written in Go. It compiles defaults, exceptions and cancellations into a book. Given two flights, it returns the minutes required and the entry that governs. If details are missing, it returns the shortest and longest possibilities, and approves a layover only if it's enough for all of them.

## Build it and try it
You need Stet, Go and a C compiler.

    stet release connections.stet --lib c -o hosts/go/lib
    go run -C hosts/go ./booking

That runs [a small caller](hosts/go/booking/main.go) on some made-up airports. Passengers from abroad go through passport control, unless they cleared it before boarding at ZZP:

    ARRIVES  FROM          TO            LAYOVER  VERDICT    NEEDS
    Jun 30   ZZB QX101 T1  ZZC QX202 T2  35       approved   35 (qx-express)
    Jul 1    ZZB QX103 T1  ZZC QX204 T2  35       too short  60 (zza-default)
    Jun 30   ZZQ QX810 T1  ZZC QX206 T2  70       too short  100 (passports)
    Jun 30   ZZP QX820 T1  ZZC QX206 T2  70       approved   35 (qx-express)
    Jun 30   ??? QX830 T1  ZZC QX206 T2  70       depends    35 (qx-express) to 100 (passports)
    Jun 30   ZZB ZB310 T1  ZZC QX206 T?  70       depends    60 (zza-default) to 90 (bus-to-3)
    Jun 30   ZZB ZB310 T1  ZZC QX208 T?  90       approved   60 (zza-default) to 90 (bus-to-3)

`test/hosts.sh` builds the library and runs the Go tests.

## Call it from Go
In your module, run `go mod edit -require example.com/connections@v0.0.0 -replace example.com/connections=DIR/hosts/go`, where DIR is this folder.

```go
package main

import (
	"fmt"
	"log"
	"time"

	mct "example.com/connections"
)

const airports = `airport,terminals
ZZA,1 2 3`

const entries = `id,airport,minutes,outbound_terminal
zza-default,ZZA,60,
bus-to-3,ZZA,90,3`

func main() {
	// All seven fields, with the most important first.
	book, err := mct.Load([]mct.Field{
		mct.InboundFlight, mct.OutboundFlight, mct.InboundCarrier, mct.OutboundCarrier,
		mct.InboundTerminal, mct.OutboundTerminal, mct.ArrivalDate,
	}, []byte(airports), []byte(entries))
	if err != nil {
		log.Fatal(err)
	}
	defer book.Close()

	decision, err := book.Check(mct.Connection{
		Airport:  "ZZA",
		Inbound:  mct.Flight{Carrier: "ZB", Number: 310, Terminal: "1"},
		Outbound: mct.Flight{Carrier: "QX", Number: 206}, // Its terminal isn't known yet.
		Date:     mct.Date{Year: 2027, Month: time.June, Day: 30},
	}, 70*time.Minute)
	if err != nil {
		log.Fatal(err)
	}

	// Prints: false {zza-default 60} {bus-to-3 90}
	fmt.Println(decision.Verdict == mct.Approved, decision.Shortest, decision.Longest)
}
```

Sell a connection only if it's `Approved`. `Depends` means that the layover is enough for only some of the possibilities, and `TooShort` for none. `book.Requirement` gives the times without a layover. Any detail but the airport may be left out. Goroutines can share a book.

## The tables
Both are CSV in UTF-8, with a header row, and may have a `note` column. Codes are capital letters and digits.

The airports table has the columns `airport` and `terminals`, with spaces between the terminals. The entries table has `id` and `airport`, and whichever of the others it uses:

| Column | What it holds |
|-|-|
| `id`, `airport` | A name that no other entry has, and the entry's airport |
| `minutes` or `cancels` | The minimum time, or the id of an exception to switch off where this entry matches |
| `inbound_carrier`, `outbound_carrier` | A code |
| `inbound_terminal`, `outbound_terminal` | One of the airport's terminals |
| `inbound_flight`, `outbound_flight` | A number from 1 to 9999, or a range such as `100-199` |
| `first_date`, `last_date` | Dates such as `2027-07-01`, of the inbound flight's local arrival. Either may be empty |

An empty condition matches anything, and ranges include both ends. Each airport needs a default, which is an entry with minutes and no conditions.

Between two entries that match, the most important field that only one of them names decides. If they name the same fields and have different minutes, `Load` fails with `ErrConflictingTie`, their ids and a connection that shows the conflict.

## What's proved
The proofs run from the airports and entries that were read from the CSV to the answer that's handed to Go. [meaning.stet](meaning.stet) defines which entry governs a fully known connection, and which books are sound, without calling any of the library's functions. Read it as part of the claims: it follows NOTES.md, including the answers to the open questions there.

**Loading**
- A book loads exactly when it's sound. The order lists each field once. No airport or id is repeated, and no id is blank. Each airport has terminals and a default, and entries name only listed airports and terminals. Each cancellation shares some connection with the exception that it names. No two entries tie and disagree about a connection.
- The two entries that a tie's error names really do tie and disagree.

**Answers**
- A question with a listed airport, and no terminal that the airport lacks, gets an answer. Any other is refused, with the airport or terminal at fault.
- With every detail known, the answer is the id and minutes of the entry that governs. That's the most important of the airport's entries that match and aren't canceled there, in whatever order they were listed. Among tied entries, which then agree on the minutes, it's the one whose id sorts first.
- With details missing, each bound comes from an entry that governs some possibility, and no possibility is outside the bounds. The answer is exact just when one entry governs them all.
- A layover is approved exactly when it's enough for every possibility, and too short exactly when it's enough for none. Exactly the minimum is enough.
- Filling in a listed terminal or any other missing detail still gets an answer. It never takes back an approval, gives a time outside the earlier bounds, or changes an exact answer.

Loading a book, from any bytes at all, and answering a question always end, and never panic. That leaves out running out of memory or stack, and sets no limit on the time. All the proofs take Stet's own library on trust.

## What's only tested
- Which CSV is accepted and what it's read as, and the Go package. 400 random books of up to three airports are written as CSV, loaded and asked from Go, and compared with a model that tries every kind of connection. Another 1,500 are compared with a model in Stet. Neither model uses meaning.stet, so they also guard against a slip there.
- Which codes, flight numbers and minutes are well formed, since the claims share those types with the code.
- Sharing a book between goroutines, and closing it while they use it.
- Which fault a refused book reports, the wording of errors, and the connection that's given as an example of a tie.
- That the order of the entries doesn't change which one a bound names, where several with the same minutes could govern.
- That a book of 100,000 entries fits in the stack and in memory, and that hundreds of cancellations of one exception don't stall a lookup.

Codes, flight numbers and dates are checked on every call. If one is malformed, Go gets `ErrStopped`, and no approval.

## Speed
One airport with 100,000 entries loads in 0.4 s. From Go, a lookup there takes about 10 µs, or 40 µs with both terminals unknown, or 0.1 s with nothing known but the airport.

Some books that were built to be awkward take far longer, and a call can't be interrupted:

| One airport has | The slow call | Time |
|-|-|-|
| 4,000 entries for inbound flights, which together hide 4,000 for outbound flights | A lookup with neither flight number | 15 s |
| 100 overlapping exceptions, with 10 cancellations each | A lookup with only the airport | Up to 10 s |
| 16,000 tied entries that all overlap and agree | Loading | 4 s |
| One exception that's canceled to make room for each of 32,000 others | Loading | 4 s |

In each case, twice the entries take about four times as long, or worse.

## Where things are
| Path | What it has |
|-|-|
| connections.stet | The book, and the calls that Go makes |
| entries.stet, tables.stet, problems.stet | The input, its CSV form, and the errors |
| compile.stet, importance.stet, numbering.stet | Checking entries, ranking them and turning them into regions |
| core/ | Regions, the index, and the searches for bounds and ties |
| meaning.stet, proved.stet | What the tables mean, and the laws in a passenger's terms |
| proofs/ | The lemmas that tie the code to that meaning |
| model.tests | The slow model in Stet |
| hosts/go/ | The Go package, its own slow model, and the caller in booking/ |
