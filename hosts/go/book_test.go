package connections

import (
	"errors"
	"strings"
	"sync"
	"testing"
	"time"
)

// everyField has an entry for each required field, so one that's carried to the wrong place changes an answer.
var everyField = source{
	order,
	"airport,terminals\nZZA,1 2\nZZB,1\n",
	`id,airport,minutes,inbound_carrier,outbound_carrier,inbound_terminal,outbound_terminal,inbound_flight,outbound_flight,first_date,last_date
default,ZZA,60,,,,,,,,
in-carrier,ZZA,41,QX,,,,,,,
out-carrier,ZZA,42,,QX,,,,,,
in-terminal,ZZA,93,,,2,,,,,
out-terminal,ZZA,94,,,,2,,,,
in-flight,ZZA,25,,,,,7,,,
out-flight,ZZA,26,,,,,,7,,
date,ZZA,77,,,,,,,2027-03-04,2027-03-04
instant,ZZB,0,,,,,,,,
`,
}

var plain = Connection{
	Airport: "ZZA", Inbound: Flight{"ZB", 1, "1"}, Outbound: Flight{"ZB", 2, "1"}, Date: Date{2027, time.April, 3},
}

func TestEachFieldReachesTheLibrary(t *testing.T) {
	cases := []struct {
		field  Field
		change func(*Connection)
		want   Requirement
	}{
		{InboundCarrier, func(c *Connection) { c.Inbound.Carrier = "QX" }, exactly("in-carrier", 41)},
		{OutboundCarrier, func(c *Connection) { c.Outbound.Carrier = "QX" }, exactly("out-carrier", 42)},
		{InboundTerminal, func(c *Connection) { c.Inbound.Terminal = "2" }, exactly("in-terminal", 93)},
		{OutboundTerminal, func(c *Connection) { c.Outbound.Terminal = "2" }, exactly("out-terminal", 94)},
		{InboundFlight, func(c *Connection) { c.Inbound.Number = 7 }, exactly("in-flight", 25)},
		{OutboundFlight, func(c *Connection) { c.Outbound.Number = 7 }, exactly("out-flight", 26)},
		{ArrivalDate, func(c *Connection) { c.Date = Date{2027, time.March, 4} }, exactly("date", 77)},
	}
	matchesAll := plain
	for _, each := range cases {
		each.change(&matchesAll)
	}

	for _, each := range cases {
		book := everyField.ledBy(each.field).load(t)
		matchesOne := plain
		each.change(&matchesOne)
		expectRequirement(t, book, matchesOne, each.want)
		expectRequirement(t, book, matchesAll, each.want)
	}
}

func TestVerdicts(t *testing.T) {
	book := everyField.load(t)
	noTerminal := plain
	noTerminal.Outbound.Terminal = ""
	bounds := between(Ruling{"default", 60}, Ruling{"out-terminal", 94})
	for _, each := range []struct {
		connection Connection
		layover    time.Duration
		want       Decision
	}{
		{plain, time.Hour, Decision{Approved, exactly("default", 60)}},
		{plain, time.Hour - 1, Decision{TooShort, exactly("default", 60)}},
		{noTerminal, 59 * time.Minute, Decision{TooShort, bounds}},
		{noTerminal, 93 * time.Minute, Decision{Depends, bounds}},
		{noTerminal, 94 * time.Minute, Decision{Approved, bounds}},
		{Connection{Airport: "ZZA"}, time.Hour, Decision{Depends, between(Ruling{"in-flight", 25}, bounds.Longest)}},
		{Connection{Airport: "ZZB"}, 0, Decision{Approved, exactly("instant", 0)}},
		{Connection{Airport: "ZZB"}, -1, Decision{TooShort, exactly("instant", 0)}},
	} {
		expectDecision(t, book, each.connection, each.layover, each.want)
	}
}

func TestAnUnsetTimeIsAMissingDate(t *testing.T) {
	book := everyField.load(t)
	want := Decision{Depends, between(Ruling{"default", 60}, Ruling{"date", 77})}
	for _, hours := range []int{-12, 0, 14} {
		var arrives time.Time
		connection := plain
		connection.Date = DateOf(arrives.In(time.FixedZone("ZZA", hours*60*60)))
		expectDecision(t, book, connection, time.Hour, want)
	}
}

func TestBadBooksAreRefused(t *testing.T) {
	airports, entries := everyField.airports, everyField.entries
	everyField.with("rival,ZZA,50,QX,,,,,,,").expectRefusal(t, ErrConflictingTie, "in-carrier and rival")
	everyField.with("typo,ZZA,soon,QX,,,,,,,").expectRefusal(t, ErrBadData, "line 11")
	source{order, airports, ""}.expectRefusal(t, ErrBadData, "missing column")
	source{order, airports, "id,airport"}.expectRefusal(t, ErrBadData, "no default")
	source{order, airports, "\xff"}.expectRefusal(t, ErrBadData, "UTF-8")
	source{nil, airports, entries}.expectRefusal(t, ErrBadData, "order of importance")
	source{[]Field{99}, airports, entries}.expectRefusal(t, ErrStopped, "boundary")
}

func TestBadQuestionsApproveNothingAndSpareTheBook(t *testing.T) {
	book := everyField.load(t)
	for connection, want := range map[Connection]error{
		{Airport: "ZZC"}: ErrUnknownAirport,
		{Airport: "ZZA", Outbound: Flight{Terminal: "3"}}: ErrUnknownTerminal,
		{}: ErrMalformed,
		{Airport: "ZZA", Inbound: Flight{Carrier: "qx"}}:      ErrMalformed,
		{Airport: "ZZA", Inbound: Flight{Number: 10000}}:      ErrMalformed,
		{Airport: "ZZA", Inbound: Flight{Number: -1}}:         ErrMalformed,
		{Airport: "ZZA", Date: Date{2027, time.February, 29}}: ErrMalformed,
	} {
		got, err := book.Check(connection, 24*time.Hour)
		if !errors.Is(err, want) || got.Verdict != TooShort {
			t.Errorf("%v: got %v, %v, want %v", connection, got, err, want)
		}
	}
	expectRequirement(t, book, plain, exactly("default", 60))
}

func TestAMalformedDetailIsNamed(t *testing.T) {
	book := everyField.load(t)
	for _, each := range []struct {
		detail string
		change func(*Connection)
	}{
		{"airport", func(c *Connection) { c.Airport = "" }},
		{"airport", func(c *Connection) { c.Airport = "ZZ\xff" }},
		{"inbound_carrier", func(c *Connection) { c.Inbound.Carrier = "qx" }},
		{"outbound_carrier", func(c *Connection) { c.Outbound.Carrier = "\xff" }},
		{"inbound_terminal", func(c *Connection) { c.Inbound.Terminal = "1 " }},
		{"outbound_terminal", func(c *Connection) { c.Outbound.Terminal = "1\x00" }},
		{"inbound_flight", func(c *Connection) { c.Inbound.Number = -1 }},
		{"outbound_flight", func(c *Connection) { c.Outbound.Number = 10000 }},
		{"date", func(c *Connection) { c.Date = Date{2027, time.February, 30} }},
		{"date", func(c *Connection) { c.Date = Date{Year: 2027} }},
		{"origin", func(c *Connection) { c.Origin = "zzb" }},
		{"destination", func(c *Connection) { c.Destination = "ZZB " }},
	} {
		connection := plain
		each.change(&connection)
		got, err := book.Check(connection, 24*time.Hour)
		if !errors.Is(err, ErrMalformed) || errors.Is(err, ErrStopped) || got != (Decision{}) ||
			!strings.HasPrefix(err.Error(), "malformed detail: "+each.detail+" has to be") {
			t.Errorf("%v: got %v, %v, want a malformed %s", connection, got, err, each.detail)
		}
	}
}

func TestGoroutinesShareABookUntilItIsClosed(t *testing.T) {
	book := everyField.load(t)
	var busy, finished sync.WaitGroup
	for range 8 {
		busy.Add(1)
		finished.Add(1)
		go func() {
			defer finished.Done()
			for round := 0; ; round++ {
				if round == 2000 {
					busy.Done()
				}
				_, badErr := book.Requirement(Connection{Airport: "zza"})
				got, err := book.Requirement(plain)
				if errors.Is(err, ErrClosed) {
					return
				}
				if err != nil || got != exactly("default", 60) || !errors.Is(badErr, ErrMalformed) {
					t.Errorf("got %v, %v and %v", got, err, badErr)
				}
			}
		}()
	}
	busy.Wait()
	book.Close()
	finished.Wait()
}
