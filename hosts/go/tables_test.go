package connections

// How a table's lines are read.

import (
	"strings"
	"testing"
	"time"
)

func withNotes(zb, qx string) source {
	return source{order, zzaAlone, "id,airport,minutes,inbound_carrier,note\nbase,ZZA,60,,From the manual\n" +
		"zb,ZZA,45,ZB," + zb + "\nno-qx,ZZA,never,QX," + qx + "\n"}
}

var quotedNotes = withNotes(`"Gate 4, the ""fast"" lane"`, `""""`)

func TestACellThatRunsOverALineIsRefused(t *testing.T) {
	for _, tables := range []source{
		withNotes(`"`, `"`),
		withNotes(`"fast lane`, `bags over 62"`),
		{order, zzaAlone, "id,airport,note,minutes,inbound_carrier\nbase,ZZA,From the manual,60,\n" +
			"zb,ZZA,\",45,ZB\nno-qx,ZZA,\",never,QX\n"},
	} {
		tables.expectRefusal(t, ErrBadData, "entries, line 3: a cell runs over more than one line")
		tables.entries = strings.ReplaceAll(tables.entries, "\n", "\r\n")
		tables.expectRefusal(t, ErrBadData, "entries, line 3: a cell runs over more than one line")
	}

	tables := quotedNotes
	tables.airports = "airport,terminals,note\nZZA,1 2 3,\"two\nlines\"\n"
	tables.expectRefusal(t, ErrBadData, "airports, line 2: a cell runs over more than one line")
}

func TestANoteMayHaveQuotesAndCommas(t *testing.T) { expectTheNotedAnswers(t, quotedNotes) }

func expectTheNotedAnswers(t *testing.T, tables source) {
	t.Helper()
	book, c := tables.load(t), qxToTerminal3
	expectForbidden(t, book, c, forbiddenBy("no-qx"))
	c.Inbound.Carrier = "ZB"
	expectRequirement(t, book, c, exactly("zb", 45))
	c.Inbound.Carrier = ""
	expectRequirement(t, book, c, Requirement{Shortest: Ruling{"zb", 45}, Longest: Ruling{"base", 60}, ForbiddenBy: "no-qx"})
	expectVerdict(t, book, c, 44*time.Minute, TooShort)
	expectVerdict(t, book, c, 45*time.Minute, Depends)
	expectVerdict(t, book, c, 17*time.Hour, Depends)
}

func TestAnEmptyRowIsSkipped(t *testing.T) {
	tables := quotedNotes.replacing("manual\n", "manual\n,,,,\n").with(" , ,,,")
	expectTheNotedAnswers(t, tables)
	tables.airports += ",\n"
	expectTheNotedAnswers(t, tables)

	tables.replacing("45", "soon").expectRefusal(t, ErrBadData, "entries, line 4: minutes")
	tables.with(",,,,x").expectRefusal(t, ErrBadData, "entries, line 7: airport")
}
