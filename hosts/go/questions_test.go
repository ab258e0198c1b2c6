package connections

// Which questions are refused, and which details count as missing.

import (
	"errors"
	"strings"
	"testing"
	"time"
)

func TestBadQuestionsApproveNothingAndSpareTheBook(t *testing.T) {
	book := everyField.load(t)
	for connection, want := range map[Connection]error{
		{Airport: "ZZC"}: ErrUnknownAirport,
		{Airport: "ZZA", Outbound: Flight{Terminal: "3"}}: ErrUnknownTerminal,
		{}: ErrMalformed,
		{Airport: "ZZA", Inbound: Flight{Carrier: "qx"}}:      ErrMalformed,
		{Airport: "ZZA", Inbound: Flight{Number: 10000}}:      ErrMalformed,
		{Airport: "ZZA", Inbound: Flight{Number: -1}}:         ErrMalformed,
		{Airport: "ZZA", Date: Date{2027, time.February, 29}}: ErrMalformed,
	} {
		got, err := book.Check(connection, 24*time.Hour)
		if !errors.Is(err, want) || got.Verdict != TooShort {
			t.Errorf("%v: got %v, %v, want %v", connection, got, err, want)
		}
	}
	expectRequirement(t, book, plain, exactly("default", 60))
}

func TestAMalformedDetailIsNamed(t *testing.T) {
	book := everyField.load(t)
	for _, each := range []struct {
		detail string
		change func(*Connection)
	}{
		{"airport", func(c *Connection) { c.Airport = "" }},
		{"airport", func(c *Connection) { c.Airport = "ZZ\xff" }},
		{"inbound_carrier", func(c *Connection) { c.Inbound.Carrier = "qx" }},
		{"outbound_carrier", func(c *Connection) { c.Outbound.Carrier = "\xff" }},
		{"inbound_terminal", func(c *Connection) { c.Inbound.Terminal = "1 " }},
		{"outbound_terminal", func(c *Connection) { c.Outbound.Terminal = "1\x00" }},
		{"inbound_flight", func(c *Connection) { c.Inbound.Number = -1 }},
		{"outbound_flight", func(c *Connection) { c.Outbound.Number = 10000 }},
		{"date", func(c *Connection) { c.Date = Date{2027, time.February, 30} }},
		{"date", func(c *Connection) { c.Date = Date{Year: 2027} }},
		{"origin", func(c *Connection) { c.Origin = "zzb" }},
		{"destination", func(c *Connection) { c.Destination = "ZZB " }},
	} {
		connection := plain
		each.change(&connection)
		got, err := book.Check(connection, 24*time.Hour)
		if !errors.Is(err, ErrMalformed) || errors.Is(err, ErrStopped) || got != (Decision{}) ||
			!strings.HasPrefix(err.Error(), "malformed detail: "+each.detail+" has to be") {
			t.Errorf("%v: got %v, %v, want a malformed %s", connection, got, err, each.detail)
		}
	}
}

func TestBadQuestionsAboutRoutesApproveNothing(t *testing.T) {
	book := routed.load(t)
	for _, each := range []struct {
		connection Connection
		want       error
		mentions   string
	}{
		{viaZZA("ZZX", ""), ErrUnknownAirport, "origin ZZX"},
		{viaZZA("", "ZZA"), ErrBadRoute, "destination ZZA"},
		{Connection{Airport: "ZZP"}, ErrBadRoute, "ZZP has no terminals"},
		{viaZZA("zzp", ""), ErrMalformed, "origin"},
		{Connection{Airport: "ZZA", Inbound: Flight{Carrier: "qx"}}, ErrMalformed, "inbound_carrier"},
		{Connection{Airport: "ZZA", Outbound: Flight{Number: 10000}}, ErrMalformed, "outbound_flight"},
		{Connection{Airport: "ZZA", Date: Date{2027, time.February, 30}}, ErrMalformed, "date"},
	} {
		got, err := book.Check(each.connection, 24*time.Hour)
		if !errors.Is(err, each.want) || !strings.Contains(err.Error(), each.mentions) || got != (Decision{}) {
			t.Errorf("%v: got %v, %v, want %v about %q", each.connection, got, err, each.want, each.mentions)
		}
	}
}

func TestAQuestionsYearHasFourDigits(t *testing.T) {
	book, c := closedBetween("2027-07-01", "").load(t), qxToTerminal3
	for _, c.Date = range []Date{{2027, time.July, 1}, {9999, time.December, 31}} {
		expectForbidden(t, book, c, forbiddenBy("closed"))
	}

	c.Date = Date{1000, time.January, 1}
	expectRequirement(t, book, c, exactly("base", 60))
	expectVerdict(t, book, c, 70*time.Minute, Approved)

	for _, c.Date = range []Date{{0, time.July, 1}, {27, time.July, 1}, {1, time.January, 1}, {999, time.December, 31}} {
		got, err := book.Check(c, 70*time.Minute)
		if !errors.Is(err, ErrMalformed) || !strings.Contains(err.Error(), "from 1000 to 9999") || got != (Decision{}) {
			t.Errorf("%v: got %v, %v, want a malformed date", c.Date, got, err)
		}
	}

	base := Ruling{"base", 60}
	for _, c.Date = range []Date{{}, DateOf(time.Time{})} {
		expectRequirement(t, book, c, Requirement{Shortest: base, Longest: base, ForbiddenBy: "closed"})
		expectVerdict(t, book, c, 70*time.Minute, Depends)
	}
}

func TestAnUnsetTimeIsAMissingDate(t *testing.T) {
	book := everyField.load(t)
	want := Decision{Depends, between(Ruling{"default", 60}, Ruling{"date", 77})}
	for _, hours := range []int{-12, 0, 14} {
		var arrives time.Time
		connection := plain
		connection.Date = DateOf(arrives.In(time.FixedZone("ZZA", hours*60*60)))
		expectDecision(t, book, connection, time.Hour, want)
	}
}
