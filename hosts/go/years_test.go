package connections

// The cases that the owner gave for a date's year.

import (
	"errors"
	"strings"
	"testing"
	"time"
)

func closedBetween(first, last string) source {
	return source{order, zzaAlone, "id,airport,minutes,outbound_terminal,first_date,last_date\nbase,ZZA,60,,,\n" +
		"closed,ZZA,never,3," + first + "," + last + "\n"}
}

func TestAQuestionsYearHasFourDigits(t *testing.T) {
	book, c := closedBetween("2027-07-01", "").load(t), qxToTerminal3
	for _, c.Date = range []Date{{2027, time.July, 1}, {9999, time.December, 31}} {
		expectForbidden(t, book, c, forbiddenBy("closed"))
	}

	c.Date = Date{1000, time.January, 1}
	expectRequirement(t, book, c, exactly("base", 60))
	expectVerdict(t, book, c, 70*time.Minute, Approved)

	for _, c.Date = range []Date{{0, time.July, 1}, {27, time.July, 1}, {1, time.January, 1}, {999, time.December, 31}} {
		got, err := book.Check(c, 70*time.Minute)
		if !errors.Is(err, ErrMalformed) || !strings.Contains(err.Error(), "from 1000 to 9999") || got != (Decision{}) {
			t.Errorf("%v: got %v, %v, want a malformed date", c.Date, got, err)
		}
	}

	base := Ruling{"base", 60}
	for _, c.Date = range []Date{{}, DateOf(time.Time{})} {
		expectRequirement(t, book, c, Requirement{Shortest: base, Longest: base, ForbiddenBy: "closed"})
		expectVerdict(t, book, c, 70*time.Minute, Depends)
	}
}

func TestAnEntrysYearHasFourDigits(t *testing.T) {
	for column, tables := range map[string]source{
		"first_date": closedBetween("0027-07-01", ""),
		"last_date":  closedBetween("", "0999-12-31"),
	} {
		tables.expectRefusal(t, ErrBadData, "entries, line 3: "+column)
		tables.expectRefusal(t, ErrBadData, "from 1000 to 9999")
	}

	c := qxToTerminal3
	c.Date = Date{}
	expectForbidden(t, closedBetween("1000-01-01", "").load(t), c, forbiddenBy("closed"))
}
