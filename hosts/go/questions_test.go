package connections

// Which questions are refused, and which details count as missing.

import (
	"testing"
	"time"
)

// Each change spoils one detail of a question at ZZA.
var badDetails = []struct {
	change  func(*Connection)
	want    error
	message string
}{
	{func(c *Connection) { c.Airport = "" }, ErrMalformed, "airport has to be"},
	{func(c *Connection) { c.Airport = "ZZ\xff" }, ErrMalformed, "airport has to be"},
	{func(c *Connection) { c.Inbound.Carrier = "qx" }, ErrMalformed, "inbound_carrier has to be"},
	{func(c *Connection) { c.Outbound.Carrier = "\xff" }, ErrMalformed, "outbound_carrier has to be"},
	{func(c *Connection) { c.Inbound.Terminal = "1 " }, ErrMalformed, "inbound_terminal has to be"},
	{func(c *Connection) { c.Outbound.Terminal = "1\x00" }, ErrMalformed, "outbound_terminal has to be"},
	{func(c *Connection) { c.Inbound.Number = -1 }, ErrMalformed, "inbound_flight has to be"},
	{func(c *Connection) { c.Inbound.Number = 10000 }, ErrMalformed, "inbound_flight has to be"},
	{func(c *Connection) { c.Outbound.Number = 10000 }, ErrMalformed, "outbound_flight has to be"},
	{func(c *Connection) { c.Date = Date{2027, time.February, 29} }, ErrMalformed, "date has to be"},
	{func(c *Connection) { c.Date = Date{2027, time.February, 30} }, ErrMalformed, "date has to be"},
	{func(c *Connection) { c.Date = Date{Year: 2027} }, ErrMalformed, "date has to be"},
	{func(c *Connection) { c.Origin = "zzp" }, ErrMalformed, "origin has to be"},
	{func(c *Connection) { c.Destination = "ZZB " }, ErrMalformed, "destination has to be"},
	{func(c *Connection) { c.Airport = "ZZC" }, ErrUnknownAirport, "there's no airport ZZC"},
	{func(c *Connection) { c.Origin = "ZZX" }, ErrUnknownAirport, "the origin ZZX isn't listed"},
	{func(c *Connection) { c.Outbound.Terminal = "4" }, ErrUnknownTerminal, "ZZA has no terminal 4"},
	{func(c *Connection) { c.Destination = "ZZA" }, ErrBadRoute, "the destination ZZA is the connecting airport"},
}

func TestBadQuestionsApproveNothingAndSpareTheBook(t *testing.T) {
	book, withRoutes := everyField.load(t), routed.load(t)
	for _, each := range badDetails {
		for _, connection := range []Connection{plain, {Airport: "ZZA"}} {
			each.change(&connection)
			expectBadQuestion(t, book, connection, each.want, each.message)
			expectBadQuestion(t, withRoutes, connection, each.want, each.message)
		}
	}

	// These two faults depend on the book: the first has no terminal 3, and only the second lists ZZP.
	expectBadQuestion(t, book, Connection{Airport: "ZZA", Outbound: Flight{Terminal: "3"}}, ErrUnknownTerminal, "ZZA has no terminal 3")
	expectBadQuestion(t, withRoutes, Connection{Airport: "ZZP"}, ErrBadRoute, "ZZP has no terminals")

	expectRequirement(t, book, plain, exactly("default", 60))
}

func TestAQuestionsYearHasFourDigits(t *testing.T) {
	book, c := closedBetween("2027-07-01", "").load(t), qxToTerminal3
	for _, c.Date = range []Date{{2027, time.July, 1}, {9999, time.December, 31}} {
		expectForbidden(t, book, c, forbiddenBy("closed"))
	}

	c.Date = Date{1000, time.January, 1}
	expectRequirement(t, book, c, exactly("base", 60))
	expectVerdict(t, book, c, 70*time.Minute, Approved)

	for _, c.Date = range []Date{{0, time.July, 1}, {27, time.July, 1}, {1, time.January, 1}, {999, time.December, 31}} {
		expectBadQuestion(t, book, c, ErrMalformed, "date has to be a day on the calendar, in a year from 1000 to 9999")
	}

	base := Ruling{"base", 60}
	for _, c.Date = range []Date{{}, DateOf(time.Time{})} {
		expectRequirement(t, book, c, Requirement{Shortest: base, Longest: base, ForbiddenBy: "closed"})
		expectVerdict(t, book, c, 70*time.Minute, Depends)
	}
}

func TestAnUnsetTimeIsAMissingDate(t *testing.T) {
	book := everyField.load(t)
	want := Decision{Depends, between(Ruling{"default", 60}, Ruling{"date", 77})}
	for _, hours := range []int{-12, 0, 14} {
		var arrives time.Time
		connection := plain
		connection.Date = DateOf(arrives.In(time.FixedZone("ZZA", hours*60*60)))
		expectDecision(t, book, connection, time.Hour, want)
	}
}

func TestABookWithNoAirportsStillRefusesAMalformedDetailFirst(t *testing.T) {
	tables := atZZA("id,airport")
	tables.airports = "airport,terminals"
	book, c := tables.load(t), onJune30
	expectBadQuestion(t, book, c, ErrUnknownAirport, "there's no airport ZZA")
	c.Inbound.Carrier = "qx"
	expectBadQuestion(t, book, c, ErrMalformed, "inbound_carrier has to be")
}
