package connections

// What governs where an exception is canceled.

import (
	"testing"
	"time"
)

func TestAnExceptionForARouteCanBeCanceled(t *testing.T) {
	book := routed.with("off,ZZA,,precleared,,,,,,3").load(t)
	for terminal, want := range map[string]Requirement{
		"2": exactly("precleared", 45),
		"3": exactly("from-xb", 120),
		"":  between(Ruling{"precleared", 45}, Ruling{"from-xb", 120}),
	} {
		connection := viaZZA("ZZP", "ZZB")
		connection.Outbound.Terminal = terminal
		expectRequirement(t, book, connection, want)
	}
	routed.with("off,ZZA,,precleared,,,,domestic,,").expectRefusal(t, ErrBadData, "off cancels precleared, but no connection")
}

func TestNeverCanBeCanceled(t *testing.T) {
	book, c := withNever.with("agreed,ZZA,,no-bags,,,,,,,2027-07-01").load(t), qxToZB
	expectForbidden(t, book, c, forbiddenBy("no-bags"))
	c.Date = Date{2027, time.July, 1}
	expectRequirement(t, book, c, exactly("base", 60))
	c.Outbound.Terminal = "3"
	expectRequirement(t, book, c, exactly("bus-to-3", 90))
	c.Origin, c.Inbound.Terminal, c.Outbound.Terminal = "ZZP", "2", "1"
	expectForbidden(t, book, c, forbiddenBy("no-passports"))
}

func TestCancelingForACountryEndsATieAtItsAirport(t *testing.T) {
	tied := routed.with("other,ZZA,50,,ZZP,,,,,")
	tied.expectRefusal(t, ErrConflictingTie, "other and precleared are equally important, and disagree about origin ZZP")
	book := tied.with("off,ZZA,,other,,XB,,,,").load(t)
	expectRequirement(t, book, viaZZA("ZZP", "ZZB"), exactly("precleared", 45))
}

func TestACancellationWithNoConditionsAppliesEverywhere(t *testing.T) {
	book, c := closingInJuly.with("lifted,ZZA,,closed,,").load(t), onJune30
	c.Date = Date{2027, time.July, 1}
	expectDecision(t, book, c, 70*time.Minute, Decision{Approved, exactly("base", 60)})
	c.Date, c.Outbound.Terminal = Date{}, ""
	expectDecision(t, book, c, 70*time.Minute, Decision{Approved, exactly("base", 60)})
}
