package connections

import (
	"errors"
	"strings"
	"sync"
	"testing"
	"time"
)

var order = []Field{
	InboundFlight, OutboundFlight, InboundCarrier, OutboundCarrier, InboundTerminal, OutboundTerminal, ArrivalDate,
}

const airports = "airport,terminals\nZZA,1 2\nZZB,1\n"

// There's an entry for each field, so a field that's carried to the wrong place changes an answer.
const entries = `id,airport,minutes,inbound_carrier,outbound_carrier,inbound_terminal,outbound_terminal,inbound_flight,outbound_flight,first_date,last_date
default,ZZA,60,,,,,,,,
in-carrier,ZZA,41,QX,,,,,,,
out-carrier,ZZA,42,,QX,,,,,,
in-terminal,ZZA,93,,,2,,,,,
out-terminal,ZZA,94,,,,2,,,,
in-flight,ZZA,25,,,,,7,,,
out-flight,ZZA,26,,,,,,7,,
date,ZZA,77,,,,,,,2027-03-04,2027-03-04
instant,ZZB,0,,,,,,,,
`

var plain = Connection{
	Airport: "ZZA", Inbound: Flight{"ZB", 1, "1"}, Outbound: Flight{"ZB", 2, "1"}, Date: Date{2027, time.April, 3},
}

func load(t *testing.T, importance []Field) *Book {
	t.Helper()
	book, err := Load(importance, []byte(airports), []byte(entries))
	if err != nil {
		t.Fatal(err)
	}
	t.Cleanup(book.Close)
	return book
}

func exactly(entry string, minutes int64) Requirement {
	return Requirement{Shortest: Ruling{entry, minutes}, Longest: Ruling{entry, minutes}, Exact: true}
}

func between(shortest, longest Ruling) Requirement {
	return Requirement{Shortest: shortest, Longest: longest}
}

func TestEachFieldReachesTheLibrary(t *testing.T) {
	cases := []struct {
		field  Field
		change func(*Connection)
		want   Requirement
	}{
		{InboundCarrier, func(c *Connection) { c.Inbound.Carrier = "QX" }, exactly("in-carrier", 41)},
		{OutboundCarrier, func(c *Connection) { c.Outbound.Carrier = "QX" }, exactly("out-carrier", 42)},
		{InboundTerminal, func(c *Connection) { c.Inbound.Terminal = "2" }, exactly("in-terminal", 93)},
		{OutboundTerminal, func(c *Connection) { c.Outbound.Terminal = "2" }, exactly("out-terminal", 94)},
		{InboundFlight, func(c *Connection) { c.Inbound.Number = 7 }, exactly("in-flight", 25)},
		{OutboundFlight, func(c *Connection) { c.Outbound.Number = 7 }, exactly("out-flight", 26)},
		{ArrivalDate, func(c *Connection) { c.Date = Date{2027, time.March, 4} }, exactly("date", 77)},
	}
	matchesAll := plain
	for _, each := range cases {
		each.change(&matchesAll)
	}

	for _, each := range cases {
		importance := []Field{each.field}
		for _, other := range order {
			if other != each.field {
				importance = append(importance, other)
			}
		}
		book := load(t, importance)
		matchesOne := plain
		each.change(&matchesOne)
		for _, connection := range []Connection{matchesOne, matchesAll} {
			if got, err := book.Requirement(connection); err != nil || got != each.want {
				t.Errorf("%v: got %v, %v, want %v", connection, got, err, each.want)
			}
		}
	}
}

func TestVerdicts(t *testing.T) {
	book := load(t, order)
	noTerminal := plain
	noTerminal.Outbound.Terminal = ""
	bounds := between(Ruling{"default", 60}, Ruling{"out-terminal", 94})
	for _, each := range []struct {
		connection Connection
		layover    time.Duration
		want       Decision
	}{
		{plain, time.Hour, Decision{Approved, exactly("default", 60)}},
		{plain, time.Hour - 1, Decision{TooShort, exactly("default", 60)}},
		{noTerminal, 59 * time.Minute, Decision{TooShort, bounds}},
		{noTerminal, 93 * time.Minute, Decision{Depends, bounds}},
		{noTerminal, 94 * time.Minute, Decision{Approved, bounds}},
		{Connection{Airport: "ZZA"}, time.Hour, Decision{Depends, between(Ruling{"in-flight", 25}, bounds.Longest)}},
		{Connection{Airport: "ZZB"}, 0, Decision{Approved, exactly("instant", 0)}},
		{Connection{Airport: "ZZB"}, -1, Decision{TooShort, exactly("instant", 0)}},
	} {
		if got, err := book.Check(each.connection, each.layover); err != nil || got != each.want {
			t.Errorf("%v in %v: got %v, %v, want %v", each.connection, each.layover, got, err, each.want)
		}
	}
}

func TestAnUnsetTimeIsAMissingDate(t *testing.T) {
	book := load(t, order)
	want := Decision{Depends, between(Ruling{"default", 60}, Ruling{"date", 77})}
	for _, hours := range []int{-12, 0, 14} {
		var arrives time.Time
		connection := plain
		connection.Date = DateOf(arrives.In(time.FixedZone("ZZA", hours*60*60)))
		if got, err := book.Check(connection, time.Hour); err != nil || got != want {
			t.Errorf("UTC%+d: got %v, %v, want %v", hours, got, err, want)
		}
	}
}

func TestBadBooksAreRefused(t *testing.T) {
	for _, each := range []struct {
		importance []Field
		entries    string
		want       error
		mentions   string
	}{
		{order, entries + "rival,ZZA,50,QX,,,,,,,", ErrConflictingTie, "in-carrier and rival"},
		{order, entries + "typo,ZZA,soon,QX,,,,,,,", ErrBadData, "line 11"},
		{order, "", ErrBadData, "missing column"},
		{order, "id,airport", ErrBadData, "no default"},
		{nil, entries, ErrBadData, "order of importance"},
		{[]Field{99}, entries, ErrStopped, "boundary"},
		{order, "\xff", ErrBadData, "UTF-8"},
	} {
		_, err := Load(each.importance, []byte(airports), []byte(each.entries))
		if !errors.Is(err, each.want) || !strings.Contains(err.Error(), each.mentions) {
			t.Errorf("got %v, want %v about %q", err, each.want, each.mentions)
		}
	}
}

func TestBadQuestionsApproveNothingAndSpareTheBook(t *testing.T) {
	book := load(t, order)
	for connection, want := range map[Connection]error{
		{Airport: "ZZC"}: ErrUnknownAirport,
		{Airport: "ZZA", Outbound: Flight{Terminal: "3"}}: ErrUnknownTerminal,
		{}: ErrMalformed,
		{Airport: "ZZA", Inbound: Flight{Carrier: "qx"}}:      ErrMalformed,
		{Airport: "ZZA", Inbound: Flight{Number: 10000}}:      ErrMalformed,
		{Airport: "ZZA", Inbound: Flight{Number: -1}}:         ErrMalformed,
		{Airport: "ZZA", Date: Date{2027, time.February, 29}}: ErrMalformed,
	} {
		got, err := book.Check(connection, 24*time.Hour)
		if !errors.Is(err, want) || got.Verdict != TooShort {
			t.Errorf("%v: got %v, %v, want %v", connection, got, err, want)
		}
	}
	if got, err := book.Requirement(plain); err != nil || got != exactly("default", 60) {
		t.Errorf("got %v, %v", got, err)
	}
}

func TestAMalformedDetailIsNamed(t *testing.T) {
	book := load(t, order)
	for _, each := range []struct {
		detail string
		change func(*Connection)
	}{
		{"airport", func(c *Connection) { c.Airport = "" }},
		{"airport", func(c *Connection) { c.Airport = "ZZ\xff" }},
		{"inbound_carrier", func(c *Connection) { c.Inbound.Carrier = "qx" }},
		{"outbound_carrier", func(c *Connection) { c.Outbound.Carrier = "\xff" }},
		{"inbound_terminal", func(c *Connection) { c.Inbound.Terminal = "1 " }},
		{"outbound_terminal", func(c *Connection) { c.Outbound.Terminal = "1\x00" }},
		{"inbound_flight", func(c *Connection) { c.Inbound.Number = -1 }},
		{"outbound_flight", func(c *Connection) { c.Outbound.Number = 10000 }},
		{"date", func(c *Connection) { c.Date = Date{2027, time.February, 30} }},
		{"date", func(c *Connection) { c.Date = Date{Year: 2027} }},
		{"origin", func(c *Connection) { c.Origin = "zzb" }},
		{"destination", func(c *Connection) { c.Destination = "ZZB " }},
	} {
		connection := plain
		each.change(&connection)
		got, err := book.Check(connection, 24*time.Hour)
		if !errors.Is(err, ErrMalformed) || errors.Is(err, ErrStopped) || got != (Decision{}) ||
			!strings.HasPrefix(err.Error(), "malformed detail: "+each.detail+" has to be") {
			t.Errorf("%v: got %v, %v, want a malformed %s", connection, got, err, each.detail)
		}
	}
}

func TestGoroutinesShareABookUntilItIsClosed(t *testing.T) {
	book := load(t, order)
	var busy, finished sync.WaitGroup
	for range 8 {
		busy.Add(1)
		finished.Add(1)
		go func() {
			defer finished.Done()
			for round := 0; ; round++ {
				if round == 2000 {
					busy.Done()
				}
				_, badErr := book.Requirement(Connection{Airport: "zza"})
				got, err := book.Requirement(plain)
				if errors.Is(err, ErrClosed) {
					return
				}
				if err != nil || got != exactly("default", 60) || !errors.Is(badErr, ErrMalformed) {
					t.Errorf("got %v, %v and %v", got, err, badErr)
				}
			}
		}()
	}
	busy.Wait()
	book.Close()
	finished.Wait()
}
