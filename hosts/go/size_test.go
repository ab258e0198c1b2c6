package connections

import (
	"fmt"
	"math/rand"
	"regexp"
	"strings"
	"testing"
	"time"
)

const header = "id,airport,minutes,cancels,inbound_carrier,outbound_carrier,inbound_terminal,outbound_terminal," +
	"inbound_flight,outbound_flight,first_date,last_date\n"

const hubTerminals = "airport,terminals\nHUB,1 2 3 4 5 6\n"

func drawFlight(rng *rand.Rand) Flight {
	return Flight{fmt.Sprint("C", rng.Intn(100)), 1 + rng.Intn(9999), fmt.Sprint(1 + rng.Intn(6))}
}

func drawConnection(rng *rand.Rand) Connection {
	return Connection{
		Airport: "HUB", Inbound: drawFlight(rng), Outbound: drawFlight(rng),
		Date: Date{2027, time.Month(1 + rng.Intn(12)), 1 + rng.Intn(28)},
	}
}

// hubEntries makes one airport's entries, with every mix of fields. Ranges are whole blocks of flights
// or whole months, and no two entries have the same conditions, so none of them tie.
func hubEntries(count int) []byte {
	rng := rand.New(rand.NewSource(1))
	sometimes := func(percent int, cell string) string {
		if rng.Intn(100) < percent {
			return cell
		}
		return ""
	}
	block := func(number int) string { return fmt.Sprintf("%d-%d", max(1, number/100*100), number/100*100+99) }

	var table strings.Builder
	table.WriteString(header)
	seen := map[string]bool{}
	for conditions := ",,,,,,,"; len(seen) < count; {
		if !seen[conditions] {
			seen[conditions] = true
			fmt.Fprintf(&table, "e%d,HUB,%d,,%s\n", len(seen), 20+rng.Intn(160), conditions)
			if len(seen)%10 == 0 {
				fmt.Fprintf(&table, "c%d,HUB,,e%d,,,,,,,2027-01-10,2027-12-20\n", len(seen), len(seen))
			}
		}
		c := drawConnection(rng)
		dates := sometimes(20, fmt.Sprintf("2027-%02d-01,2027-%02d-28", c.Date.Month, c.Date.Month))
		if dates == "" {
			dates = ","
		}
		conditions = strings.Join([]string{
			sometimes(90, c.Inbound.Carrier), sometimes(70, c.Outbound.Carrier),
			sometimes(40, c.Inbound.Terminal), sometimes(40, c.Outbound.Terminal),
			sometimes(30, block(c.Inbound.Number)), sometimes(30, block(c.Outbound.Number)), dates,
		}, ",")
	}
	return []byte(table.String())
}

type lookups struct {
	name   string
	rounds int
	forget func(*Connection)
}

func allowsFor(bounds, known Requirement) bool {
	if known.Forbidden {
		return bounds.ForbiddenBy != ""
	}
	return !bounds.Forbidden && bounds.Shortest.Minutes <= known.Longest.Minutes && known.Longest.Minutes <= bounds.Longest.Minutes
}

// timeLookups also checks that forgetting some details gives bounds around the exact answer.
func timeLookups(t *testing.T, book *Book, draw func(*rand.Rand) Connection, kinds []lookups) {
	rng := rand.New(rand.NewSource(2))
	for _, each := range kinds {
		var spent time.Duration
		for range each.rounds {
			connection := draw(rng)
			known, err := book.Requirement(connection)
			if err != nil || !known.Exact {
				t.Fatalf("%v: got %v, %v", connection, known, err)
			}
			each.forget(&connection)
			start := time.Now()
			bounds, err := book.Requirement(connection)
			spent += time.Since(start)
			if err != nil || !allowsFor(bounds, known) {
				t.Fatalf("%v: got %v, %v, which leaves out %v", connection, bounds, err, known)
			}
		}
		t.Logf("%s missing: %v a call", each.name, spent/time.Duration(each.rounds))
	}
}

func TestAHubWithAHundredThousandEntries(t *testing.T) { timeHub(t, hubEntries(100_000)) }

// A sixteenth of the exceptions say never, and then all of them do.
func TestAHubWithAHundredThousandEntriesThatSayNever(t *testing.T) {
	entries := hubEntries(100_000)
	for _, minutes := range []string{`17\d`, `\d+`} {
		exception := regexp.MustCompile(`,HUB,` + minutes + `(,+\w)`)
		timeHub(t, exception.ReplaceAll(entries, []byte(",HUB,never$1")))
	}
}

func timeHub(t *testing.T, entries []byte) {
	book := source{order, hubTerminals, string(entries)}.load(t)
	timeLookups(t, book, drawConnection, []lookups{
		{"nothing", 2000, func(c *Connection) {}},
		{"terminals", 2000, func(c *Connection) { c.Inbound.Terminal, c.Outbound.Terminal = "", "" }},
		{"all but carriers", 100, func(c *Connection) {
			*c = Connection{Airport: "HUB", Inbound: Flight{Carrier: c.Inbound.Carrier}, Outbound: Flight{Carrier: c.Outbound.Carrier}}
		}},
		{"everything", 1, func(c *Connection) { *c = Connection{Airport: "HUB"} }},
	})
}

// Ruling out the default takes every one of the exceptions, and ruling out a tie takes every one of
// the cancellations.
func TestAnEntryForEveryFlightNumber(t *testing.T) {
	var table strings.Builder
	table.WriteString(header + "default,HUB,300,,,,,,,,,\nwide,HUB,200,,,,,,1-9999,,,\n")
	for number := 1; number <= 9999; number++ {
		fmt.Fprintf(&table, "e%04d,HUB,%d,,,,,,%d,,,\n", number, 30+number/1000, number)
		fmt.Fprintf(&table, "c%04d,HUB,,wide,,,,,%d,,,\n", number, number)
	}
	book := source{order, hubTerminals, table.String()}.load(t)

	start := time.Now()
	expectRequirement(t, book, Connection{Airport: "HUB"}, between(Ruling{"e0001", 30}, Ruling{"e9999", 39}))
	t.Logf("everything missing: %v", time.Since(start))
}

// The hub is one of 4,000 airports, 20 in each of 200 countries.
func worldAirports() string {
	var table strings.Builder
	table.WriteString("airport,country,terminals\n")
	for n := range 3999 {
		fmt.Fprintf(&table, "A%d,N%d,\n", n, n%200)
	}
	return table.String() + "HUB,N199,1 2 3 4 5 6\n"
}

// A mix says what percent of a hub's entries name each kind of field.
type mix struct{ airport, country, status, carrier, terminal, flights, dates int }

// routedEntries has ranges that overlap freely. Entries that name the same fields have the same
// minutes, so no tie is a conflict.
func routedEntries(count int, percent mix) string {
	rng := rand.New(rand.NewSource(1))
	drawSide := func() []string {
		flight, n, status := drawFlight(rng), rng.Intn(3999), "international"
		if n%200 == 199 {
			status = "domestic"
		}
		return []string{
			maybe(rng, percent.airport, fmt.Sprint("A", n)), maybe(rng, percent.country, fmt.Sprint("N", n%200)),
			maybe(rng, percent.status, status), maybe(rng, percent.carrier, flight.Carrier),
			maybe(rng, percent.terminal, flight.Terminal),
			maybe(rng, percent.flights, fmt.Sprintf("%d-%d", 1+rng.Intn(flight.Number), flight.Number)),
		}
	}

	var table strings.Builder
	table.WriteString("id,airport,minutes,cancels," +
		"origin,origin_country,inbound_status,inbound_carrier,inbound_terminal,inbound_flight," +
		"destination,destination_country,outbound_status,outbound_carrier,outbound_terminal,outbound_flight,first_date\n" +
		"default,HUB,200,,,,,,,,,,,,,,\n")
	seen, minutes := map[string]bool{",,,,,,,,,,,,": true}, map[[13]bool]int{}
	for len(seen) < count {
		start := time.Date(2027, time.January, 1+rng.Intn(365), 0, 0, 0, 0, time.UTC).Format(time.DateOnly)
		cells := append(append(drawSide(), drawSide()...), maybe(rng, percent.dates, start))
		conditions := strings.Join(cells, ",")
		if seen[conditions] {
			continue
		}
		seen[conditions] = true
		var named [13]bool
		for at, cell := range cells {
			named[at] = cell != ""
		}
		if minutes[named] == 0 {
			minutes[named] = 20 + rng.Intn(160)
		}
		fmt.Fprintf(&table, "e%d,HUB,%d,,%s\n", len(seen), minutes[named], conditions)
		if len(seen)%10 == 0 {
			fmt.Fprintf(&table, "c%d,HUB,,e%d,,,,,,,,,,,,,2027-07-01\n", len(seen), len(seen))
		}
	}
	return table.String()
}

func TestAHubWithAHundredThousandEntriesForRoutes(t *testing.T) {
	for name, each := range map[string]struct {
		order   []Field
		percent mix
	}{
		"no routes":           {routed.order, mix{carrier: 90, terminal: 40, flights: 30, dates: 20}},
		"few routes":          {routed.order, mix{5, 5, 10, 90, 40, 30, 20}},
		"every field":         {routed.order, mix{40, 30, 30, 70, 40, 30, 20}},
		"mostly routes":       {routed.order, mix{60, 50, 30, 5, 30, 2, 2}},
		"statuses":            {routed.order, mix{status: 70, carrier: 95, terminal: 40}},
		"countries":           {routed.order, mix{country: 90, status: 30, terminal: 70}},
		"airports and ranges": {routed.order, mix{airport: 100, flights: 100, dates: 100}},
		"terminals first":     {routed.ledBy(OutboundTerminal).ledBy(InboundTerminal).order, mix{60, 50, 30, 5, 30, 2, 2}},
	} {
		t.Run(name, func(t *testing.T) {
			book := source{each.order, worldAirports(), routedEntries(100_000, each.percent)}.load(t)
			draw := func(rng *rand.Rand) Connection {
				c := drawConnection(rng)
				c.Origin, c.Destination = fmt.Sprint("A", rng.Intn(3999)), fmt.Sprint("A", rng.Intn(3999))
				return c
			}
			timeLookups(t, book, draw, []lookups{
				{"terminals", 1000, func(c *Connection) { c.Inbound.Terminal, c.Outbound.Terminal = "", "" }},
				{"the route", 10, func(c *Connection) { c.Origin, c.Destination = "", "" }},
				{"all but the route", 1, func(c *Connection) {
					*c = Connection{Airport: "HUB", Origin: c.Origin, Destination: c.Destination}
				}},
			})
		})
	}
}
