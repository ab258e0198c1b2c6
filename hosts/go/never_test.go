package connections

// The answers where an entry that says never governs, or may.

import (
	"math"
	"testing"
	"time"
)

func TestNoLayoverIsEnoughWhereNeverGoverns(t *testing.T) {
	book, c := withNever.load(t), qxToZB
	expectForbidden(t, book, c, forbiddenBy("no-bags"))
	c.Inbound.Terminal, c.Outbound.Terminal = "", ""
	expectForbidden(t, book, c, forbiddenBy("no-bags"))
}

func TestOtherConnectionsKeepTheirTimes(t *testing.T) {
	book, c := withNever.load(t), qxToZB
	c.Inbound, c.Outbound = c.Outbound, c.Inbound
	expectRequirement(t, book, c, exactly("base", 60))
	expectVerdict(t, book, c, 60*time.Minute, Approved)
	expectVerdict(t, book, c, 59*time.Minute, TooShort)
	c.Outbound.Terminal = ""
	expectRequirement(t, book, c, between(Ruling{"base", 60}, Ruling{"bus-to-3", 90}))
	expectVerdict(t, book, c, 89*time.Minute, Depends)
	expectVerdict(t, book, c, 90*time.Minute, Approved)
}

func TestAMoreImportantEntryOutranksNever(t *testing.T) {
	book, c := withNever.load(t), qxToZB
	c.Inbound.Number = 199
	expectRequirement(t, book, c, exactly("escorted", 45))
	expectVerdict(t, book, c, 45*time.Minute, Approved)
	c.Inbound.Number = 200
	expectForbidden(t, book, c, forbiddenBy("no-bags"))
}

func TestNeverCanDependOnTheRoute(t *testing.T) {
	book, c := withNever.load(t), qxToZB
	c.Outbound.Carrier = "QX"
	c.Origin, c.Inbound.Terminal = "ZZP", "2"
	expectForbidden(t, book, c, forbiddenBy("no-passports"))
	c.Origin, c.Inbound.Terminal = "ZZP", "1"
	expectRequirement(t, book, c, exactly("base", 60))
	c.Origin, c.Inbound.Terminal = "ZZB", "2"
	expectRequirement(t, book, c, exactly("base", 60))
}

func TestNineHundredNinetyNineIsJustANumber(t *testing.T) {
	book := withNever.replacing("no-bags,ZZA,never", "no-bags,ZZA,999").load(t)
	expectRequirement(t, book, qxToZB, exactly("no-bags", 999))
	expectVerdict(t, book, qxToZB, 998*time.Minute, TooShort)
	expectVerdict(t, book, qxToZB, 999*time.Minute, Approved)
}

func TestWhatMayBeForbiddenIsNeverApproved(t *testing.T) {
	book := withNever.load(t)
	base, bus, escorted := Ruling{"base", 60}, Ruling{"bus-to-3", 90}, Ruling{"escorted", 45}
	for _, each := range []struct {
		origin            string
		inbound, outbound Flight
		want              Requirement
	}{
		{"ZZP", Flight{"QX", 500, ""}, Flight{"QX", 600, "1"}, Requirement{Shortest: base, Longest: base, ForbiddenBy: "no-passports"}},
		{"", Flight{"QX", 500, "2"}, Flight{"QX", 600, ""}, Requirement{Shortest: base, Longest: bus, ForbiddenBy: "no-passports"}},
		{"ZZB", Flight{"QX", 0, "1"}, Flight{"ZB", 600, "1"}, Requirement{Shortest: escorted, Longest: escorted, ForbiddenBy: "no-bags"}},
	} {
		c := qxToZB
		c.Origin, c.Inbound, c.Outbound = each.origin, each.inbound, each.outbound
		expectRequirement(t, book, c, each.want)
		shortest := time.Duration(each.want.Shortest.Minutes) * time.Minute
		expectVerdict(t, book, c, shortest-1, TooShort)
		for _, layover := range []time.Duration{shortest, 90 * time.Minute, 17 * time.Hour, math.MaxInt64} {
			expectVerdict(t, book, c, layover, Depends)
		}
	}
}

func TestSeveralEntriesCanForbidAConnectionBetweenThem(t *testing.T) {
	c := qxToZB
	c.Origin, c.Inbound.Terminal, c.Outbound.Carrier = "ZZP", "2", ""
	expectForbidden(t, withNever.load(t), c, Requirement{Forbidden: true, ForbiddenBy: "no-bags"})
}

func TestAnOvernightLayoverGoesByTheDayOfArrival(t *testing.T) {
	book, c := closingInJuly.load(t), onJune30
	expectDecision(t, book, c, 17*time.Hour, Decision{Approved, exactly("base", 60)})
	c.Date = Date{2027, time.July, 1}
	expectForbidden(t, book, c, forbiddenBy("closed"))
}
