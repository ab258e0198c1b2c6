package connections

// That values reach the library and come back, and that goroutines can share a book.

import (
	"errors"
	"sync"
	"testing"
	"time"
)

func TestEachFieldReachesTheLibrary(t *testing.T) {
	cases := []struct {
		field  Field
		change func(*Connection)
		want   Requirement
	}{
		{InboundCarrier, func(c *Connection) { c.Inbound.Carrier = "QX" }, exactly("in-carrier", 41)},
		{OutboundCarrier, func(c *Connection) { c.Outbound.Carrier = "QX" }, exactly("out-carrier", 42)},
		{InboundTerminal, func(c *Connection) { c.Inbound.Terminal = "2" }, exactly("in-terminal", 93)},
		{OutboundTerminal, func(c *Connection) { c.Outbound.Terminal = "2" }, exactly("out-terminal", 94)},
		{InboundFlight, func(c *Connection) { c.Inbound.Number = 7 }, exactly("in-flight", 25)},
		{OutboundFlight, func(c *Connection) { c.Outbound.Number = 7 }, exactly("out-flight", 26)},
		{ArrivalDate, func(c *Connection) { c.Date = Date{2027, time.March, 4} }, exactly("date", 77)},
	}
	matchesAll := plain
	for _, each := range cases {
		each.change(&matchesAll)
	}

	for _, each := range cases {
		book := everyField.ledBy(each.field).load(t)
		matchesOne := plain
		each.change(&matchesOne)
		expectRequirement(t, book, matchesOne, each.want)
		expectRequirement(t, book, matchesAll, each.want)
	}
}

func TestVerdicts(t *testing.T) {
	book := everyField.load(t)
	noTerminal := plain
	noTerminal.Outbound.Terminal = ""
	bounds := between(Ruling{"default", 60}, Ruling{"out-terminal", 94})
	for _, each := range []struct {
		connection Connection
		layover    time.Duration
		want       Decision
	}{
		{plain, time.Hour, Decision{Approved, exactly("default", 60)}},
		{plain, time.Hour - 1, Decision{TooShort, exactly("default", 60)}},
		{noTerminal, 59 * time.Minute, Decision{TooShort, bounds}},
		{noTerminal, 93 * time.Minute, Decision{Depends, bounds}},
		{noTerminal, 94 * time.Minute, Decision{Approved, bounds}},
		{Connection{Airport: "ZZA"}, time.Hour, Decision{Depends, between(Ruling{"in-flight", 25}, bounds.Longest)}},
		{Connection{Airport: "ZZB"}, 0, Decision{Approved, exactly("instant", 0)}},
		{Connection{Airport: "ZZB"}, -1, Decision{TooShort, exactly("instant", 0)}},
	} {
		expectDecision(t, book, each.connection, each.layover, each.want)
	}
}

func TestGoroutinesShareABookUntilItIsClosed(t *testing.T) {
	book := everyField.load(t)
	var busy, finished sync.WaitGroup
	for range 8 {
		busy.Add(1)
		finished.Add(1)
		go func() {
			defer finished.Done()
			for round := 0; ; round++ {
				if round == 2000 {
					busy.Done()
				}
				_, badErr := book.Requirement(Connection{Airport: "zza"})
				got, err := book.Requirement(plain)
				if errors.Is(err, ErrClosed) {
					return
				}
				if err != nil || got != exactly("default", 60) || !errors.Is(badErr, ErrMalformed) {
					t.Errorf("got %v, %v and %v", got, err, badErr)
				}
			}
		}()
	}
	busy.Wait()
	book.Close()
	finished.Wait()
}

func TestGoroutinesShareABooksRoutes(t *testing.T) {
	book := routed.load(t)
	var finished sync.WaitGroup
	for range 8 {
		finished.Add(1)
		go func() {
			defer finished.Done()
			for range 2000 {
				expectRequirement(t, book, viaZZA("ZZQ", "ZZB"), exactly("from-xb", 120))
			}
		}()
	}
	finished.Wait()
}
