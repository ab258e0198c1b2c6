package connections

// Large books of ordinary shapes, which mustn't stall a call. Each limit leaves room for a far slower machine.

import (
	"fmt"
	"maps"
	"math/rand"
	"slices"
	"testing"
	"time"
)

var hubOrder = []Field{
	InboundFlight, OutboundFlight, InboundCarrier, OutboundCarrier, InboundTerminal, OutboundTerminal,
	Origin, Destination, OriginCountry, DestinationCountry, InboundStatus, OutboundStatus, ArrivalDate,
}

// tiling has a time for each pair of terminals and statuses, so its rows cover every connection between them.
func tiling() (rows []row) {
	statuses := []string{"domestic", "international"}
	for i := range 144 {
		rows = append(rows, row{
			"id": fmt.Sprint("t", i), "minutes": 40 + i%60, "inbound_terminal": 1 + i/24, "outbound_terminal": 1 + i/4%6,
			"inbound_status": statuses[i/2%2], "outbound_status": statuses[i%2],
		})
	}
	return rows
}

func twentyThousandExceptions() (rows []row) {
	flights := func(block int) string { return fmt.Sprintf("%d-%d", 100*block, 100*block+499) }
	for i := 1; i <= 20_000; i++ {
		each := row{}
		unless := func(divisor int, column, cell string) {
			if i%divisor != 0 {
				each[column] = cell
			}
		}
		unless(3, "inbound_carrier", fmt.Sprint("C", i%29))
		unless(4, "outbound_carrier", fmt.Sprint("C", i%31))
		unless(5, "inbound_flight", flights(1+i%89))
		unless(7, "outbound_flight", flights(1+i%83))
		unless(11, "first_date", daysInto2027(i%337))
		unless(13, "origin", fmt.Sprint("A", i%199))
		each["id"], each["minutes"] = fmt.Sprint("e", i), 30+5*len(each)
		rows = append(rows, each)
	}
	return rows
}

func expectWithin(t *testing.T, limit time.Duration, call func()) {
	t.Helper()
	start := time.Now()
	call()
	if spent := time.Since(start); spent > limit {
		t.Fatalf("took %v, want at most %v", spent, limit)
	}
}

func expectPromptly(t *testing.T, book *Book, connection Connection, layover time.Duration, want Decision) {
	t.Helper()
	expectWithin(t, 2*time.Second, func() { expectDecision(t, book, connection, layover, want) })
}

func TestNoStallUnderATiling(t *testing.T) {
	skipIfShort(t)
	tiles, exceptions := tiling(), twentyThousandExceptions()
	hub, shortest := Connection{Airport: "HUB"}, Ruling{"e12012", 35}
	approved := Decision{Approved, between(shortest, Ruling{"t59", 99})}

	book := hubOf(hubOrder, continent, baseOf(120), tiles, exceptions).load(t)
	expectPromptly(t, book, hub, 99*time.Minute, approved)
	expectPromptly(t, book, Connection{Airport: "HUB", Inbound: Flight{Carrier: "C1"}}, 99*time.Minute, approved)

	allButOne := tiles[:len(tiles)-1]
	book = hubOf(hubOrder, continent, baseOf(120), allButOne, exceptions).load(t)
	expectPromptly(t, book, hub, 99*time.Minute, Decision{Depends, between(shortest, Ruling{"base", 120})})

	abroad := []row{{"id": "abroad", "minutes": "never", "inbound_status": "international"}}
	book = hubOf(hubOrder, continent, baseOf(60), abroad, tiles, exceptions).load(t)
	expectPromptly(t, book, hub, 99*time.Minute, approved)
}

// drawExceptions has times from 45 to 80. Each one names something besides terminals, and none matches
// flight 1 from and to an unlisted airport in 2026, on carriers that no entry names.
func drawExceptions(rng *rand.Rand) (rows []row) {
	carrier := func() any { return fmt.Sprint("C", rng.Intn(30)) }
	airport := func() any { return fmt.Sprint("A", rng.Intn(200)) }
	terminal := func() any { return 1 + rng.Intn(6) }
	flights := func() any {
		block := 1 + rng.Intn(90)
		return fmt.Sprintf("%d-%d", 100*block, 100*(block+rng.Intn(10))+99)
	}
	columns := []string{"inbound_carrier", "outbound_carrier", "inbound_flight", "outbound_flight", "origin", "destination", "first_date"}
	cells := []func() any{carrier, carrier, flights, flights, airport, airport, func() any { return daysInto2027(rng.Intn(365)) }}
	named := shuffled(rng, []int{0, 1, 2, 3, 4, 5, 6})[:5+rng.Intn(3)]
	percent, withTerminal, canceled := 60+rng.Intn(30), maybe(rng, 50, 20), maybe(rng, 50, 10)

	for i := range 10_000 {
		each := row{}
		for _, at := range named {
			if rng.Intn(100) < percent {
				each[columns[at]] = cells[at]()
			}
		}
		if len(each) == 0 {
			continue
		}
		if rng.Intn(100) < withTerminal {
			each["inbound_terminal"] = terminal()
		}
		each["id"], each["minutes"] = fmt.Sprint("e", i), 40+5*len(each)
		rows = append(rows, each)
		if at := rng.Intn(len(columns)); each[columns[at]] == nil && rng.Intn(100) < canceled {
			rows = append(rows, row{"id": fmt.Sprint("c", i), "cancels": each["id"], columns[at]: cells[at]()})
		}
	}
	return rows
}

// twice repeats the tiling, for two conditions that leave nothing out between them.
func twice(first, second row) (rows []row) {
	for at, more := range []row{first, second} {
		for _, each := range tiling() {
			maps.Copy(each, more)
			each["id"] = fmt.Sprint(each["id"], "-", at)
			rows = append(rows, each)
		}
	}
	return rows
}

// Each tiling hides the default and every never, and governs somewhere with both 40 and 99 minutes.
func TestNoStallWhateverATilingHides(t *testing.T) {
	skipIfShort(t)
	var forbidding []row
	for n := range 2000 {
		forbidding = append(forbidding, row{
			"id": fmt.Sprint("n", n), "minutes": "never", "destination_country": fmt.Sprint("N", n%100), "last_date": daysInto2027(n),
		})
	}
	terminalsFirst := source{order: hubOrder}.ledBy(OutboundTerminal).ledBy(InboundTerminal).order
	merged := append(slices.DeleteFunc(tiling(), func(each row) bool { return each["inbound_terminal"] == 6 }),
		row{"id": "home", "minutes": 50, "inbound_terminal": 6, "inbound_status": "domestic"},
		row{"id": "abroad", "minutes": 70, "inbound_terminal": 6, "inbound_status": "international"})
	patched := append(tiling(),
		row{"id": "works", "cancels": "t7", "first_date": "2027-07-01"},
		row{"id": "detour", "minutes": 90, "inbound_terminal": 1, "outbound_status": "international"})

	rng := rand.New(rand.NewSource(1))
	for _, each := range []struct {
		name          string
		order         []Field
		tiles, hidden []row
	}{
		{"plain", hubOrder, tiling(), forbidding},
		{"terminals first", terminalsFirst, tiling(), forbidding},
		{"revised", hubOrder, twice(row{"last_date": "2027-06-30"}, row{"first_date": "2027-07-01"}), forbidding},
		{"by flight", hubOrder, twice(row{"inbound_flight": "1-4999"}, row{"inbound_flight": "5000-9999"}), forbidding},
		{"merged rows", hubOrder, merged, forbidding[:2]},
		{"patched", hubOrder, patched, forbidding[:2]},
	} {
		t.Run(each.name, func(t *testing.T) {
			for _, minutes := range []int{10, 120} {
				book := hubOf(each.order, continent, baseOf(minutes), each.tiles, each.hidden, drawExceptions(rng)).load(t)
				for _, c := range []Connection{{Airport: "HUB"}, {Airport: "HUB", Date: Date{2026, time.July, 1}}} {
					expectWithin(t, 2*time.Second, func() {
						got, err := book.Check(c, 99*time.Minute)
						if err != nil || got.Verdict != Approved || got.Shortest.Minutes != 40 || got.Longest.Minutes != 99 {
							t.Errorf("%v: got %v, %v, want 40 to 99", c, got, err)
						}
					})
				}
			}
		})
	}
}

func monthlyExceptions() (rows []row) {
	for i := range 99_990 {
		a, b, month := 1+i%97, 1+i%89, fmt.Sprintf("2027-%02d", 1+i/9999)
		rows = append(rows, row{
			"id": fmt.Sprint("e", i), "minutes": 30 + i%90, "first_date": month + "-01", "last_date": month + "-28",
			"inbound_flight": fmt.Sprintf("%d-%d", 100*min(a, b), 100*max(a, b)+99), "outbound_flight": 1 + i%9999,
		})
	}
	return rows
}

const loadLimit = 10 * time.Second

func TestNoStallLoadingMonthlyExceptions(t *testing.T) {
	skipIfShort(t)
	airports, rows := "airport,terminals\nHUB,1 2 3\n", monthlyExceptions()
	tables := hubOf(order, airports, baseOf(60), rows)

	var book *Book
	expectWithin(t, loadLimit, func() { book = tables.load(t) })
	c := Connection{Airport: "HUB", Inbound: Flight{Number: 150}, Outbound: Flight{Number: 1}, Date: Date{2027, time.January, 28}}
	expectRequirement(t, book, c, exactly("e0", 30))
	c.Date.Day = 29
	expectRequirement(t, book, c, exactly("base", 60))

	clash := row{"id": "clash", "minutes": 31, "inbound_flight": 199, "outbound_flight": 1, "first_date": "2027-01-28", "last_date": "2027-01-28"}
	tables = hubOf(order, airports, baseOf(60), rows, []row{clash})
	expectWithin(t, loadLimit, func() { tables.expectRefusal(t, ErrConflictingTie, "clash and e0") })
}

// One of the three ranges parts the exceptions into ten blocks. In each block, a second is a single
// number, and the third is wide and seldom the same. Those two trade places from block to block.
func TestNoStallLoadingWhicheverRangesPartTheEntries(t *testing.T) {
	skipIfShort(t)
	for parting := range 3 {
		t.Run(fmt.Sprint(parting), func(t *testing.T) {
			rng := rand.New(rand.NewSource(1))
			var rows []row
			for i := range 99_990 {
				block := i / 9999
				var spans [3]span
				spans[parting] = span{1 + block, 1 + block}
				spans[(parting+1+block%2)%3] = span{1 + i%9999, 1 + i%9999}
				spans[(parting+2-block%2)%3] = span{1 + rng.Intn(5000), 5000 + rng.Intn(5000)}
				rows = append(rows, row{
					"id": fmt.Sprint("e", i), "minutes": i, "inbound_flight": flightCell(spans[0]), "outbound_flight": flightCell(spans[1]),
					"first_date": daysInto2027(spans[2].first), "last_date": daysInto2027(spans[2].last),
				})
			}

			// The ids of this pair sort late, so nearly every other entry is checked before it's found.
			clash := maps.Clone(rows[99_989])
			clash["id"], clash["minutes"] = "twin", "never"
			tables := hubOf(order, continent, baseOf(60), rows, []row{clash})
			expectWithin(t, loadLimit, func() { tables.expectRefusal(t, ErrConflictingTie, "e99989 and twin") })
		})
	}
}
