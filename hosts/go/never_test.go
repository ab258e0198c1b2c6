package connections

// The cases that the owner gave for connections that may not be sold, and those with details missing.

import (
	"math"
	"testing"
	"time"
)

var banned = source{
	[]Field{
		InboundFlight, OutboundFlight, InboundCarrier, OutboundCarrier, InboundTerminal, OutboundTerminal,
		InboundStatus, ArrivalDate,
	},
	"airport,country,terminals\nZZA,XA,1 2 3\nZZB,XA,\nZZP,XB,\n",
	`id,airport,minutes,cancels,inbound_carrier,outbound_carrier,inbound_flight,inbound_terminal,outbound_terminal,inbound_status,first_date
base,ZZA,60,,,,,,,,
bus-to-3,ZZA,90,,,,,,3,,
no-bags,ZZA,never,,QX,ZB,,,,,
escorted,ZZA,45,,QX,ZB,100-199,,,,
no-passports,ZZA,never,,,,,2,,international,
`,
}

var qxToZB = Connection{
	Airport: "ZZA", Inbound: Flight{"QX", 500, "1"}, Outbound: Flight{"ZB", 600, "1"},
	Date: Date{2027, time.June, 30}, Origin: "ZZB", Destination: "ZZB",
}

func TestNoLayoverIsEnoughWhereNeverGoverns(t *testing.T) {
	book, c := banned.load(t), qxToZB
	expectForbidden(t, book, c, forbiddenBy("no-bags"))
	c.Inbound.Terminal, c.Outbound.Terminal = "", ""
	expectForbidden(t, book, c, forbiddenBy("no-bags"))
}

func TestOtherConnectionsKeepTheirTimes(t *testing.T) {
	book, c := banned.load(t), qxToZB
	c.Inbound, c.Outbound = c.Outbound, c.Inbound
	expectRequirement(t, book, c, exactly("base", 60))
	expectVerdict(t, book, c, 60*time.Minute, Approved)
	expectVerdict(t, book, c, 59*time.Minute, TooShort)
	c.Outbound.Terminal = ""
	expectRequirement(t, book, c, between(Ruling{"base", 60}, Ruling{"bus-to-3", 90}))
	expectVerdict(t, book, c, 89*time.Minute, Depends)
	expectVerdict(t, book, c, 90*time.Minute, Approved)
}

func TestAMoreImportantEntryOutranksNever(t *testing.T) {
	book, c := banned.load(t), qxToZB
	c.Inbound.Number = 199
	expectRequirement(t, book, c, exactly("escorted", 45))
	expectVerdict(t, book, c, 45*time.Minute, Approved)
	c.Inbound.Number = 200
	expectForbidden(t, book, c, forbiddenBy("no-bags"))
}

func TestNeverCanDependOnTheRoute(t *testing.T) {
	book, c := banned.load(t), qxToZB
	c.Outbound.Carrier = "QX"
	c.Origin, c.Inbound.Terminal = "ZZP", "2"
	expectForbidden(t, book, c, forbiddenBy("no-passports"))
	c.Origin, c.Inbound.Terminal = "ZZP", "1"
	expectRequirement(t, book, c, exactly("base", 60))
	c.Origin, c.Inbound.Terminal = "ZZB", "2"
	expectRequirement(t, book, c, exactly("base", 60))
}

func TestNeverCanBeCanceled(t *testing.T) {
	book, c := banned.with("agreed,ZZA,,no-bags,,,,,,,2027-07-01").load(t), qxToZB
	expectForbidden(t, book, c, forbiddenBy("no-bags"))
	c.Date = Date{2027, time.July, 1}
	expectRequirement(t, book, c, exactly("base", 60))
	c.Outbound.Terminal = "3"
	expectRequirement(t, book, c, exactly("bus-to-3", 90))
	c.Origin, c.Inbound.Terminal, c.Outbound.Terminal = "ZZP", "2", "1"
	expectForbidden(t, book, c, forbiddenBy("no-passports"))
}

func TestNeverAgreesOnlyWithNever(t *testing.T) {
	banned.with("bags-ok,ZZA,50,,QX,ZB,,,,,").expectRefusal(t, ErrConflictingTie, "bags-ok and no-bags")
	expectForbidden(t, banned.with("bags-ok,ZZA,never,,QX,ZB,,,,,").load(t), qxToZB, forbiddenBy("bags-ok"))
}

func TestAMisplacedNeverIsRefused(t *testing.T) {
	banned.replacing("base,ZZA,60", "base,ZZA,never").expectRefusal(t, ErrBadData, "entry base has no conditions")
	banned.replacing("no-bags,ZZA,never", "no-bags,ZZA,Never").expectRefusal(t, ErrBadData, "line 4: minutes must be a whole number")
	banned.with("off,ZZA,never,escorted,,,,,,,").expectRefusal(t, ErrBadData, "line 7: an entry has either minutes or cancels")
}

func TestNineHundredNinetyNineIsJustANumber(t *testing.T) {
	book := banned.replacing("no-bags,ZZA,never", "no-bags,ZZA,999").load(t)
	expectRequirement(t, book, qxToZB, exactly("no-bags", 999))
	expectVerdict(t, book, qxToZB, 998*time.Minute, TooShort)
	expectVerdict(t, book, qxToZB, 999*time.Minute, Approved)
}

func TestWhatMayBeForbiddenIsNeverApproved(t *testing.T) {
	book := banned.load(t)
	base, bus, escorted := Ruling{"base", 60}, Ruling{"bus-to-3", 90}, Ruling{"escorted", 45}
	for _, each := range []struct {
		origin            string
		inbound, outbound Flight
		want              Requirement
	}{
		{"ZZP", Flight{"QX", 500, ""}, Flight{"QX", 600, "1"}, Requirement{Shortest: base, Longest: base, ForbiddenBy: "no-passports"}},
		{"", Flight{"QX", 500, "2"}, Flight{"QX", 600, ""}, Requirement{Shortest: base, Longest: bus, ForbiddenBy: "no-passports"}},
		{"ZZB", Flight{"QX", 0, "1"}, Flight{"ZB", 600, "1"}, Requirement{Shortest: escorted, Longest: escorted, ForbiddenBy: "no-bags"}},
	} {
		c := qxToZB
		c.Origin, c.Inbound, c.Outbound = each.origin, each.inbound, each.outbound
		expectRequirement(t, book, c, each.want)
		shortest := time.Duration(each.want.Shortest.Minutes) * time.Minute
		expectVerdict(t, book, c, shortest-1, TooShort)
		for _, layover := range []time.Duration{shortest, 90 * time.Minute, 17 * time.Hour, math.MaxInt64} {
			expectVerdict(t, book, c, layover, Depends)
		}
	}
}

func TestSeveralEntriesCanForbidAConnectionBetweenThem(t *testing.T) {
	c := qxToZB
	c.Origin, c.Inbound.Terminal, c.Outbound.Carrier = "ZZP", "2", ""
	expectForbidden(t, banned.load(t), c, Requirement{Forbidden: true, ForbiddenBy: "no-bags"})
}
