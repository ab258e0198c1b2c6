package connections

import (
	"fmt"
	"math/rand"
	"strings"
	"testing"
	"time"
)

const header = "id,airport,minutes,cancels,inbound_carrier,outbound_carrier,inbound_terminal,outbound_terminal," +
	"inbound_flight,outbound_flight,first_date,last_date\n"

const hubTerminals = "airport,terminals\nHUB,1 2 3 4 5 6\n"

func drawFlight(rng *rand.Rand) Flight {
	return Flight{fmt.Sprint("C", rng.Intn(100)), 1 + rng.Intn(9999), fmt.Sprint(1 + rng.Intn(6))}
}

func drawConnection(rng *rand.Rand) Connection {
	return Connection{
		Airport: "HUB", Inbound: drawFlight(rng), Outbound: drawFlight(rng),
		Date: Date{2027, time.Month(1 + rng.Intn(12)), 1 + rng.Intn(28)},
	}
}

// hubEntries makes one airport's entries, with every mix of fields. Ranges are whole blocks of flights
// or whole months, and no two entries have the same conditions, so none of them tie.
func hubEntries(count int) []byte {
	rng := rand.New(rand.NewSource(1))
	sometimes := func(percent int, cell string) string {
		if rng.Intn(100) < percent {
			return cell
		}
		return ""
	}
	block := func(number int) string { return fmt.Sprintf("%d-%d", max(1, number/100*100), number/100*100+99) }

	var table strings.Builder
	table.WriteString(header)
	seen := map[string]bool{}
	for conditions := ",,,,,,,"; len(seen) < count; {
		if !seen[conditions] {
			seen[conditions] = true
			fmt.Fprintf(&table, "e%d,HUB,%d,,%s\n", len(seen), 20+rng.Intn(160), conditions)
			if len(seen)%10 == 0 {
				fmt.Fprintf(&table, "c%d,HUB,,e%d,,,,,,,2027-01-10,2027-12-20\n", len(seen), len(seen))
			}
		}
		c := drawConnection(rng)
		dates := sometimes(20, fmt.Sprintf("2027-%02d-01,2027-%02d-28", c.Date.Month, c.Date.Month))
		if dates == "" {
			dates = ","
		}
		conditions = strings.Join([]string{
			sometimes(90, c.Inbound.Carrier), sometimes(70, c.Outbound.Carrier),
			sometimes(40, c.Inbound.Terminal), sometimes(40, c.Outbound.Terminal),
			sometimes(30, block(c.Inbound.Number)), sometimes(30, block(c.Outbound.Number)), dates,
		}, ",")
	}
	return []byte(table.String())
}

func timedLoad(t *testing.T, entries []byte) *Book {
	t.Helper()
	start := time.Now()
	book, err := Load(order, []byte(hubTerminals), entries)
	if err != nil {
		t.Fatal(err)
	}
	t.Cleanup(book.Close)
	t.Logf("loading: %v", time.Since(start))
	return book
}

func TestAHubWithAHundredThousandEntries(t *testing.T) {
	book := timedLoad(t, hubEntries(100_000))
	rng := rand.New(rand.NewSource(2))
	for _, each := range []struct {
		name   string
		rounds int
		forget func(*Connection)
	}{
		{"nothing", 2000, func(c *Connection) {}},
		{"terminals", 2000, func(c *Connection) { c.Inbound.Terminal, c.Outbound.Terminal = "", "" }},
		{"all but carriers", 100, func(c *Connection) {
			*c = Connection{Airport: "HUB", Inbound: Flight{Carrier: c.Inbound.Carrier}, Outbound: Flight{Carrier: c.Outbound.Carrier}}
		}},
		{"everything", 1, func(c *Connection) { *c = Connection{Airport: "HUB"} }},
	} {
		var spent time.Duration
		for range each.rounds {
			connection := drawConnection(rng)
			known, err := book.Requirement(connection)
			if err != nil || !known.Exact {
				t.Fatalf("%v: got %v, %v", connection, known, err)
			}
			each.forget(&connection)
			start := time.Now()
			bounds, err := book.Requirement(connection)
			spent += time.Since(start)
			if err != nil || known.Longest.Minutes < bounds.Shortest.Minutes || bounds.Longest.Minutes < known.Longest.Minutes {
				t.Fatalf("%v: got %v, %v, which leaves out %v", connection, bounds, err, known)
			}
		}
		t.Logf("%s missing: %v a call", each.name, spent/time.Duration(each.rounds))
	}
}

// Ruling out the default takes every one of the exceptions, and ruling out a tie takes every one of
// the cancellations.
func TestAnEntryForEveryFlightNumber(t *testing.T) {
	var table strings.Builder
	table.WriteString(header + "default,HUB,300,,,,,,,,,\nwide,HUB,200,,,,,,1-9999,,,\n")
	for number := 1; number <= 9999; number++ {
		fmt.Fprintf(&table, "e%04d,HUB,%d,,,,,,%d,,,\n", number, 30+number/1000, number)
		fmt.Fprintf(&table, "c%04d,HUB,,wide,,,,,%d,,,\n", number, number)
	}
	book := timedLoad(t, []byte(table.String()))

	start := time.Now()
	got, err := book.Requirement(Connection{Airport: "HUB"})
	t.Logf("everything missing: %v", time.Since(start))
	if want := (Requirement{Ruling{"e0001", 30}, Ruling{"e9999", 39}, false}); err != nil || got != want {
		t.Errorf("got %v, %v, want %v", got, err, want)
	}
}
