package connections

// How origins, destinations, countries and statuses decide an answer.

import (
	"testing"
	"time"
)

func TestARouteSettlesBothStatuses(t *testing.T) {
	for _, book := range []*Book{routed.load(t), routed.without(DestinationCountry).load(t)} {
		expectRequirement(t, book, viaZZA("ZZB", "ZZB"), exactly("dd", 40))
		expectVerdict(t, book, viaZZA("ZZB", "ZZB"), 40*time.Minute, Approved)
		expectVerdict(t, book, viaZZA("ZZB", "ZZB"), 39*time.Minute, TooShort)
		expectRequirement(t, book, viaZZA("ZZB", "ZZR"), exactly("di", 60))
		expectRequirement(t, book, viaZZA("ZZR", "ZZB"), exactly("id", 90))
		expectRequirement(t, book, viaZZA("ZZR", "ZZP"), exactly("ii", 75))
	}
}

func TestAnOriginIsAFieldApartFromItsCountryAndStatus(t *testing.T) {
	book, byStatus := routed.load(t), routed.ledBy(InboundStatus).load(t)
	expectRequirement(t, book, viaZZA("ZZP", "ZZB"), exactly("precleared", 45))
	expectRequirement(t, book, viaZZA("ZZQ", "ZZB"), exactly("from-xb", 120))
	expectRequirement(t, byStatus, viaZZA("ZZP", "ZZB"), exactly("id", 90))
	expectRequirement(t, byStatus, viaZZA("ZZQ", "ZZB"), exactly("id", 90))
}

func TestAMissingRouteGivesBounds(t *testing.T) {
	book, byStatus := routed.load(t), routed.ledBy(InboundStatus).load(t)
	for _, connection := range []Connection{viaZZA("", "ZZB"), viaZZA("", "")} {
		expectRequirement(t, book, connection, between(Ruling{"dd", 40}, Ruling{"from-xb", 120}))
		expectVerdict(t, book, connection, 119*time.Minute, Depends)
		expectVerdict(t, book, connection, 120*time.Minute, Approved)
		expectRequirement(t, byStatus, connection, between(Ruling{"dd", 40}, Ruling{"id", 90}))
	}
}

func TestAMissingOriginMayBeInAnUnlistedCountry(t *testing.T) {
	book := source{
		routed.order,
		"airport,country,terminals\nZZA,XA,1 2 3\nZZB,XA,\n",
		routeHeader + "base,ZZA,40,,,,,,,\nabroad,ZZA,90,,,,,international,,\n",
	}.load(t)
	expectRequirement(t, book, viaZZA("ZZB", ""), exactly("base", 40))
	expectRequirement(t, book, viaZZA("", ""), between(Ruling{"base", 40}, Ruling{"abroad", 90}))
}

func TestAnAirportsMisspelledCountryIsANewCountry(t *testing.T) {
	book, c := atZZA("id,airport,minutes,origin_country\nbase,ZZA,60,\nno-xb,ZZA,never,XB\n").load(t), onJune30
	c.Origin = "ZZP"
	expectForbidden(t, book, c, forbiddenBy("no-xb"))
	c.Origin = "ZZQ"
	expectDecision(t, book, c, 70*time.Minute, Decision{Approved, exactly("base", 60)})
}
