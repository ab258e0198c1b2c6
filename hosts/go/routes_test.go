package connections

// The cases that the owner gave for routes.

import (
	"errors"
	"slices"
	"strings"
	"sync"
	"testing"
	"time"
)

const routeHeader = "id,airport,minutes,cancels,origin,origin_country,destination_country,inbound_status,outbound_status,outbound_terminal\n"

var routed = source{
	slices.Concat(routeFields, order),
	"airport,country,terminals\nZZA,XA,1 2 3\nZZB,XA,\nZZP,XB,\nZZQ,XB,\nZZR,XC,\n",
	routeHeader + `base,ZZA,200,,,,,,,
dd,ZZA,40,,,,,domestic,domestic,
di,ZZA,60,,,,,domestic,international,
id,ZZA,90,,,,,international,domestic,
ii,ZZA,75,,,,,international,international,
from-xb,ZZA,120,,,XB,,,,
precleared,ZZA,45,,ZZP,,,,,
`,
}

func viaZZA(origin, destination string) Connection {
	return Connection{Airport: "ZZA", Origin: origin, Destination: destination}
}

func TestARouteSettlesBothStatuses(t *testing.T) {
	for _, book := range []*Book{routed.load(t), routed.without(DestinationCountry).load(t)} {
		expectRequirement(t, book, viaZZA("ZZB", "ZZB"), exactly("dd", 40))
		expectVerdict(t, book, viaZZA("ZZB", "ZZB"), 40*time.Minute, Approved)
		expectVerdict(t, book, viaZZA("ZZB", "ZZB"), 39*time.Minute, TooShort)
		expectRequirement(t, book, viaZZA("ZZB", "ZZR"), exactly("di", 60))
		expectRequirement(t, book, viaZZA("ZZR", "ZZB"), exactly("id", 90))
		expectRequirement(t, book, viaZZA("ZZR", "ZZP"), exactly("ii", 75))
	}
}

func TestAnOriginIsAFieldApartFromItsCountryAndStatus(t *testing.T) {
	book, byStatus := routed.load(t), routed.ledBy(InboundStatus).load(t)
	expectRequirement(t, book, viaZZA("ZZP", "ZZB"), exactly("precleared", 45))
	expectRequirement(t, book, viaZZA("ZZQ", "ZZB"), exactly("from-xb", 120))
	expectRequirement(t, byStatus, viaZZA("ZZP", "ZZB"), exactly("id", 90))
	expectRequirement(t, byStatus, viaZZA("ZZQ", "ZZB"), exactly("id", 90))
}

func TestAMissingRouteGivesBounds(t *testing.T) {
	book, byStatus := routed.load(t), routed.ledBy(InboundStatus).load(t)
	for _, connection := range []Connection{viaZZA("", "ZZB"), viaZZA("", "")} {
		expectRequirement(t, book, connection, between(Ruling{"dd", 40}, Ruling{"from-xb", 120}))
		expectVerdict(t, book, connection, 119*time.Minute, Depends)
		expectVerdict(t, book, connection, 120*time.Minute, Approved)
		expectRequirement(t, byStatus, connection, between(Ruling{"dd", 40}, Ruling{"id", 90}))
	}
}

func TestAnExceptionForARouteCanBeCanceled(t *testing.T) {
	book := routed.with("off,ZZA,,precleared,,,,,,3").load(t)
	for terminal, want := range map[string]Requirement{
		"2": exactly("precleared", 45),
		"3": exactly("from-xb", 120),
		"":  between(Ruling{"precleared", 45}, Ruling{"from-xb", 120}),
	} {
		connection := viaZZA("ZZP", "ZZB")
		connection.Outbound.Terminal = terminal
		expectRequirement(t, book, connection, want)
	}
	routed.with("off,ZZA,,precleared,,,,domestic,,").expectRefusal(t, ErrBadData, "off cancels precleared, but no connection")
}

func TestAMissingOriginMayBeInAnUnlistedCountry(t *testing.T) {
	book := source{
		routed.order,
		"airport,country,terminals\nZZA,XA,1 2 3\nZZB,XA,\n",
		routeHeader + "base,ZZA,40,,,,,,,\nabroad,ZZA,90,,,,,international,,\n",
	}.load(t)
	expectRequirement(t, book, viaZZA("ZZB", ""), exactly("base", 40))
	expectRequirement(t, book, viaZZA("", ""), between(Ruling{"base", 40}, Ruling{"abroad", 90}))
}

func TestCancelingForACountryEndsATieAtItsAirport(t *testing.T) {
	tied := routed.with("other,ZZA,50,,ZZP,,,,,")
	tied.expectRefusal(t, ErrConflictingTie, "other and precleared are equally important, and disagree about origin ZZP")
	book := tied.with("off,ZZA,,other,,XB,,,,").load(t)
	expectRequirement(t, book, viaZZA("ZZP", "ZZB"), exactly("precleared", 45))
}

func TestBadRoutesAreRefusedAtLoading(t *testing.T) {
	for entry, mentions := range map[string]string{
		"bad,ZZA,50,,ZZX,,,,,":             "entry bad names origin ZZX, which isn't listed",
		"bad,ZZA,50,,ZZA,,,,,":             "entry bad names origin ZZA, which is its own airport",
		"bad,ZZA,50,,,XZ,,,,":              "entry bad names origin_country XZ",
		"bad,ZZA,50,,,,,intl,,":            "inbound_status of entry bad has to be",
		"bad,ZZA,50,,ZZP,XC,,,,":           "entry bad has conditions on the origin that contradict",
		"bad,ZZA,50,,,,XA,,international,": "entry bad has conditions on the destination that contradict",
		"bad,ZZP,50,,,,,,,":                "entry bad is for ZZP, which has no terminals",
	} {
		routed.with(entry).expectRefusal(t, ErrBadData, mentions)
	}
	routed.without(OriginCountry).expectRefusal(t, ErrBadData, "entry from-xb names origin_country, which isn't in the order")

	mixed := routed
	mixed.airports = strings.Replace(routed.airports, "ZZA,XA", "ZZA,", 1)
	mixed.expectRefusal(t, ErrBadData, "ZZA has no country")
}

func TestBadQuestionsAboutRoutesApproveNothing(t *testing.T) {
	book := routed.load(t)
	for _, each := range []struct {
		connection Connection
		want       error
		mentions   string
	}{
		{viaZZA("ZZX", ""), ErrUnknownAirport, "origin ZZX"},
		{viaZZA("", "ZZA"), ErrBadRoute, "destination ZZA"},
		{Connection{Airport: "ZZP"}, ErrBadRoute, "ZZP has no terminals"},
		{viaZZA("zzp", ""), ErrMalformed, "origin"},
		{Connection{Airport: "ZZA", Inbound: Flight{Carrier: "qx"}}, ErrMalformed, "inbound_carrier"},
		{Connection{Airport: "ZZA", Outbound: Flight{Number: 10000}}, ErrMalformed, "outbound_flight"},
		{Connection{Airport: "ZZA", Date: Date{2027, time.February, 30}}, ErrMalformed, "date"},
	} {
		got, err := book.Check(each.connection, 24*time.Hour)
		if !errors.Is(err, each.want) || !strings.Contains(err.Error(), each.mentions) || got != (Decision{}) {
			t.Errorf("%v: got %v, %v, want %v about %q", each.connection, got, err, each.want, each.mentions)
		}
	}
}

func TestGoroutinesShareABooksRoutes(t *testing.T) {
	book := routed.load(t)
	var finished sync.WaitGroup
	for range 8 {
		finished.Add(1)
		go func() {
			defer finished.Done()
			for range 2000 {
				expectRequirement(t, book, viaZZA("ZZQ", "ZZB"), exactly("from-xb", 120))
			}
		}()
	}
	finished.Wait()
}
