package connections

// Which books are refused, and what their errors say.

import (
	"strings"
	"testing"
)

func TestBadBooksAreRefused(t *testing.T) {
	airports, entries := everyField.airports, everyField.entries
	everyField.with("rival,ZZA,50,QX,,,,,,,").expectRefusal(t, ErrConflictingTie, "in-carrier and rival")
	everyField.with("typo,ZZA,soon,QX,,,,,,,").expectRefusal(t, ErrBadData, "line 11")
	source{order, airports, ""}.expectRefusal(t, ErrBadData, "missing column")
	source{order, airports, "id,airport"}.expectRefusal(t, ErrBadData, "no default")
	source{order, airports, "\xff"}.expectRefusal(t, ErrBadData, "UTF-8")
	source{nil, airports, entries}.expectRefusal(t, ErrBadData, "order of importance")
	source{[]Field{99}, airports, entries}.expectRefusal(t, ErrStopped, "boundary")
}

func TestBadRoutesAreRefusedAtLoading(t *testing.T) {
	for entry, mentions := range map[string]string{
		"bad,ZZA,50,,ZZX,,,,,":             "entry bad names origin ZZX, which isn't listed",
		"bad,ZZA,50,,ZZA,,,,,":             "entry bad names origin ZZA, which is its own airport",
		"bad,ZZA,50,,,XZ,,,,":              "entry bad names origin_country XZ",
		"bad,ZZA,50,,,,,intl,,":            "inbound_status of entry bad has to be",
		"bad,ZZA,50,,ZZP,XC,,,,":           "entry bad has conditions on the origin that contradict",
		"bad,ZZA,50,,,,XA,,international,": "entry bad has conditions on the destination that contradict",
		"bad,ZZP,50,,,,,,,":                "entry bad is for ZZP, which has no terminals",
	} {
		routed.with(entry).expectRefusal(t, ErrBadData, mentions)
	}
	routed.without(OriginCountry).expectRefusal(t, ErrBadData, "entry from-xb names origin_country, which isn't in the order")

	mixed := routed
	mixed.airports = strings.Replace(routed.airports, "ZZA,XA", "ZZA,", 1)
	mixed.expectRefusal(t, ErrBadData, "ZZA has no country")
}

func TestAMisplacedNeverIsRefused(t *testing.T) {
	withNever.replacing("base,ZZA,60", "base,ZZA,never").expectRefusal(t, ErrBadData, "entry base has no conditions")
	withNever.replacing("no-bags,ZZA,never", "no-bags,ZZA,Never").expectRefusal(t, ErrBadData, "line 4: minutes must be a whole number")
	withNever.with("off,ZZA,never,escorted,,,,,,,").expectRefusal(t, ErrBadData, "line 7: an entry has either minutes or cancels")
}

func TestNeverAgreesOnlyWithNever(t *testing.T) {
	withNever.with("bags-ok,ZZA,50,,QX,ZB,,,,,").expectRefusal(t, ErrConflictingTie, "bags-ok and no-bags")
	expectForbidden(t, withNever.with("bags-ok,ZZA,never,,QX,ZB,,,,,").load(t), qxToZB, forbiddenBy("bags-ok"))
}

func TestAnEntrysYearHasFourDigits(t *testing.T) {
	for column, tables := range map[string]source{
		"first_date": closedBetween("0027-07-01", ""),
		"last_date":  closedBetween("", "0999-12-31"),
	} {
		tables.expectRefusal(t, ErrBadData, "entries, line 3: "+column)
		tables.expectRefusal(t, ErrBadData, "from 1000 to 9999")
	}

	c := qxToTerminal3
	c.Date = Date{}
	expectForbidden(t, closedBetween("1000-01-01", "").load(t), c, forbiddenBy("closed"))
}

func TestATieWithNoFirstDateIsShownOnTheEarliestDay(t *testing.T) {
	tables := atZZA("id,airport,minutes,last_date\nbase,ZZA,60,\nb,ZZA,40,2027-07-31\na,ZZA,30,2027-06-30\n")
	tables.expectRefusal(t, ErrConflictingTie, "conflicting tie: entries a and b are equally important, and disagree about date 1000-01-01")
}
