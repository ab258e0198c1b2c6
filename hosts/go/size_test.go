package connections

// That the largest books load and give honest bounds. `go test -v` shows how long they take.

import (
	"fmt"
	"math/rand"
	"strings"
	"testing"
	"time"
)

func drawFlight(rng *rand.Rand) Flight {
	return Flight{fmt.Sprint("C", rng.Intn(100)), 1 + rng.Intn(9999), fmt.Sprint(1 + rng.Intn(6))}
}

func drawConnection(rng *rand.Rand) Connection {
	return Connection{
		Airport: "HUB", Inbound: drawFlight(rng), Outbound: drawFlight(rng),
		Date: Date{2027, time.Month(1 + rng.Intn(12)), 1 + rng.Intn(28)},
	}
}

// hubEntries makes one airport's entries, with every mix of fields. Ranges are whole blocks of flights
// or whole months, and no two entries have the same conditions, so none of them tie.
func hubEntries(count int) (rows []row) {
	rng := rand.New(rand.NewSource(1))
	block := func(number int) string { return fmt.Sprintf("%d-%d", max(1, number/100*100), number/100*100+99) }
	drawConditions := func() row {
		c, each := drawConnection(rng), row{}
		if month := maybe(rng, 20, fmt.Sprintf("2027-%02d", c.Date.Month)); month != "" {
			each["first_date"], each["last_date"] = month+"-01", month+"-28"
		}
		each["inbound_carrier"] = maybe(rng, 90, c.Inbound.Carrier)
		each["outbound_carrier"] = maybe(rng, 70, c.Outbound.Carrier)
		each["inbound_terminal"] = maybe(rng, 40, c.Inbound.Terminal)
		each["outbound_terminal"] = maybe(rng, 40, c.Outbound.Terminal)
		each["inbound_flight"] = maybe(rng, 30, block(c.Inbound.Number))
		each["outbound_flight"] = maybe(rng, 30, block(c.Outbound.Number))
		return each.filled()
	}

	// The first entry has no conditions, and so is the default.
	seen := map[string]bool{}
	for each := (row{}); len(seen) < count; each = drawConditions() {
		conditions := fmt.Sprint(each)
		if seen[conditions] {
			continue
		}
		seen[conditions] = true
		each["id"], each["minutes"] = fmt.Sprint("e", len(seen)), 20+rng.Intn(160)
		rows = append(rows, each)
		if len(seen)%10 == 0 {
			rows = append(rows, row{
				"id": fmt.Sprint("c", len(seen)), "cancels": each["id"], "first_date": "2027-01-10", "last_date": "2027-12-20",
			})
		}
	}
	return rows
}

type lookups struct {
	name   string
	rounds int
	forget func(*Connection)
}

func allowsFor(bounds, known Requirement) bool {
	if known.Forbidden {
		return bounds.ForbiddenBy != ""
	}
	return !bounds.Forbidden && bounds.Shortest.Minutes <= known.Longest.Minutes && known.Longest.Minutes <= bounds.Longest.Minutes
}

// timeLookups also checks that forgetting some details gives bounds around the exact answer.
func timeLookups(t *testing.T, book *Book, draw func(*rand.Rand) Connection, kinds []lookups) {
	rng := rand.New(rand.NewSource(2))
	for _, each := range kinds {
		var spent time.Duration
		for range each.rounds {
			connection := draw(rng)
			known, err := book.Requirement(connection)
			if err != nil || !known.Exact {
				t.Fatalf("%v: got %v, %v", connection, known, err)
			}
			each.forget(&connection)
			start := time.Now()
			bounds, err := book.Requirement(connection)
			spent += time.Since(start)
			if err != nil || !allowsFor(bounds, known) {
				t.Fatalf("%v: got %v, %v, which leaves out %v", connection, bounds, err, known)
			}
		}
		t.Logf("%s missing: %v a call", each.name, spent/time.Duration(each.rounds))
	}
}

func TestAHubWithAHundredThousandEntries(t *testing.T) { timeHub(t, hubEntries(100_000)) }

// A sixteenth of the exceptions say never, and then all of them do.
func TestAHubWithAHundredThousandEntriesThatSayNever(t *testing.T) {
	skipIfShort(t)
	rows := hubEntries(100_000)
	allButTheDefault := rows[1:]
	for _, leastMinutes := range []int{170, 0} {
		for _, each := range allButTheDefault {
			if minutes, ok := each["minutes"].(int); ok && minutes >= leastMinutes {
				each["minutes"] = "never"
			}
		}
		timeHub(t, rows)
	}
}

func timeHub(t *testing.T, rows []row) {
	book := hubOf(order, hubAlone, rows).load(t)
	timeLookups(t, book, drawConnection, []lookups{
		{"nothing", 2000, func(c *Connection) {}},
		{"terminals", 2000, func(c *Connection) { c.Inbound.Terminal, c.Outbound.Terminal = "", "" }},
		{"all but carriers", 100, func(c *Connection) {
			*c = Connection{Airport: "HUB", Inbound: Flight{Carrier: c.Inbound.Carrier}, Outbound: Flight{Carrier: c.Outbound.Carrier}}
		}},
		{"everything", 1, func(c *Connection) { *c = Connection{Airport: "HUB"} }},
	})
}

// Ruling out the default takes every one of the exceptions, and ruling out a tie takes every one of
// the cancellations.
func TestAnEntryForEveryFlightNumber(t *testing.T) {
	rows := []row{{"id": "default", "minutes": 300}, {"id": "wide", "minutes": 200, "inbound_flight": "1-9999"}}
	for number := 1; number <= 9999; number++ {
		rows = append(rows,
			row{"id": fmt.Sprintf("e%04d", number), "minutes": 30 + number/1000, "inbound_flight": number},
			row{"id": fmt.Sprintf("c%04d", number), "cancels": "wide", "inbound_flight": number})
	}
	book := hubOf(order, hubAlone, rows).load(t)

	start := time.Now()
	expectRequirement(t, book, Connection{Airport: "HUB"}, between(Ruling{"e0001", 30}, Ruling{"e9999", 39}))
	t.Logf("everything missing: %v", time.Since(start))
}

// A mix says what percent of a hub's entries name each kind of field.
type mix struct{ airport, country, status, carrier, terminal, flights, dates int }

// routedEntries is for wholeWorld, and has ranges that overlap freely. Entries that name the same
// fields have the same minutes, so no tie is a conflict.
func routedEntries(count int, percent mix) []row {
	rng := rand.New(rand.NewSource(1))
	drawSide := func(each row, side, farEnd string) {
		flight, n, status := drawFlight(rng), rng.Intn(3999), "international"
		if n%200 == 199 {
			status = "domestic"
		}
		each[farEnd] = maybe(rng, percent.airport, fmt.Sprint("A", n))
		each[farEnd+"_country"] = maybe(rng, percent.country, fmt.Sprint("N", n%200))
		each[side+"_status"] = maybe(rng, percent.status, status)
		each[side+"_carrier"] = maybe(rng, percent.carrier, flight.Carrier)
		each[side+"_terminal"] = maybe(rng, percent.terminal, flight.Terminal)
		each[side+"_flight"] = maybe(rng, percent.flights, fmt.Sprintf("%d-%d", 1+rng.Intn(flight.Number), flight.Number))
	}
	drawConditions := func() row {
		each, start := row{}, daysInto2027(rng.Intn(365))
		drawSide(each, "inbound", "origin")
		drawSide(each, "outbound", "destination")
		each["first_date"] = maybe(rng, percent.dates, start)
		return each.filled()
	}

	rows := []row{{"id": "default", "minutes": 200}}
	seen, minutes := map[string]bool{fmt.Sprint(row{}): true}, map[string]int{}
	for len(seen) < count {
		each := drawConditions()
		conditions, named := fmt.Sprint(each), strings.Join(columnsOf(each), " ")
		if seen[conditions] {
			continue
		}
		seen[conditions] = true
		if minutes[named] == 0 {
			minutes[named] = 20 + rng.Intn(160)
		}
		each["id"], each["minutes"] = fmt.Sprint("e", len(seen)), minutes[named]
		rows = append(rows, each)
		if len(seen)%10 == 0 {
			rows = append(rows, row{"id": fmt.Sprint("c", len(seen)), "cancels": each["id"], "first_date": "2027-07-01"})
		}
	}
	return rows
}

func TestAHubWithAHundredThousandEntriesForRoutes(t *testing.T) {
	skipIfShort(t)
	mostlyRoutes := mix{airport: 60, country: 50, status: 30, carrier: 5, terminal: 30, flights: 2, dates: 2}
	for name, each := range map[string]struct {
		order   []Field
		percent mix
	}{
		"no routes":           {routed.order, mix{carrier: 90, terminal: 40, flights: 30, dates: 20}},
		"few routes":          {routed.order, mix{airport: 5, country: 5, status: 10, carrier: 90, terminal: 40, flights: 30, dates: 20}},
		"every field":         {routed.order, mix{airport: 40, country: 30, status: 30, carrier: 70, terminal: 40, flights: 30, dates: 20}},
		"mostly routes":       {routed.order, mostlyRoutes},
		"statuses":            {routed.order, mix{status: 70, carrier: 95, terminal: 40}},
		"countries":           {routed.order, mix{country: 90, status: 30, terminal: 70}},
		"airports and ranges": {routed.order, mix{airport: 100, flights: 100, dates: 100}},
		"terminals first":     {routed.ledBy(OutboundTerminal).ledBy(InboundTerminal).order, mostlyRoutes},
	} {
		t.Run(name, func(t *testing.T) {
			book := hubOf(each.order, wholeWorld, routedEntries(100_000, each.percent)).load(t)
			draw := func(rng *rand.Rand) Connection {
				c := drawConnection(rng)
				c.Origin, c.Destination = fmt.Sprint("A", rng.Intn(3999)), fmt.Sprint("A", rng.Intn(3999))
				return c
			}
			timeLookups(t, book, draw, []lookups{
				{"terminals", 1000, func(c *Connection) { c.Inbound.Terminal, c.Outbound.Terminal = "", "" }},
				{"the route", 10, func(c *Connection) { c.Origin, c.Destination = "", "" }},
				{"all but the route", 1, func(c *Connection) {
					*c = Connection{Airport: "HUB", Origin: c.Origin, Destination: c.Destination}
				}},
			})
		})
	}
}
