package connections

// How a table's lines are read.

import (
	"strings"
	"testing"
	"time"
)

func withNotes(zb, qx string) source {
	return source{order, zzaAlone, "id,airport,minutes,inbound_carrier,note\nbase,ZZA,60,,From the manual\n" +
		"zb,ZZA,45,ZB," + zb + "\nno-qx,ZZA,never,QX," + qx + "\n"}
}

var quotedNotes = withNotes(`"Gate 4, the ""fast"" lane"`, `""""`)

func TestACellThatRunsOverALineIsRefused(t *testing.T) {
	for _, tables := range []source{
		withNotes(`"`, `"`),
		withNotes(`"fast lane`, `bags over 62"`),
		{order, zzaAlone, "id,airport,note,minutes,inbound_carrier\nbase,ZZA,From the manual,60,\n" +
			"zb,ZZA,\",45,ZB\nno-qx,ZZA,\",never,QX\n"},
	} {
		tables.expectRefusal(t, ErrBadData, "entries, line 3: a cell runs over more than one line")
		tables.entries = strings.ReplaceAll(tables.entries, "\n", "\r\n")
		tables.expectRefusal(t, ErrBadData, "entries, line 3: a cell runs over more than one line")
	}

	tables := quotedNotes
	tables.airports = "airport,terminals,note\nZZA,1 2 3,\"two\nlines\"\n"
	tables.expectRefusal(t, ErrBadData, "airports, line 2: a cell runs over more than one line")
}

func TestANoteMayHaveQuotesAndCommas(t *testing.T) { expectTheNotedAnswers(t, quotedNotes) }

func expectTheNotedAnswers(t *testing.T, tables source) {
	t.Helper()
	book, c := tables.load(t), qxToTerminal3
	expectForbidden(t, book, c, forbiddenBy("no-qx"))
	c.Inbound.Carrier = "ZB"
	expectRequirement(t, book, c, exactly("zb", 45))
	c.Inbound.Carrier = ""
	expectRequirement(t, book, c, Requirement{Shortest: Ruling{"zb", 45}, Longest: Ruling{"base", 60}, ForbiddenBy: "no-qx"})
	expectVerdict(t, book, c, 44*time.Minute, TooShort)
	expectVerdict(t, book, c, 45*time.Minute, Depends)
	expectVerdict(t, book, c, 17*time.Hour, Depends)
}

func TestAnEmptyRowIsSkipped(t *testing.T) {
	tables := quotedNotes.replacing("manual\n", "manual\n,,,,\n").with(" , ,,,")
	expectTheNotedAnswers(t, tables)
	tables.airports += ",\n"
	expectTheNotedAnswers(t, tables)

	tables.replacing("45", "soon").expectRefusal(t, ErrBadData, "entries, line 4: minutes")
	tables.with(",,,,x").expectRefusal(t, ErrBadData, "entries, line 7: airport")
}

func TestATableThatIsCutShortCanLoad(t *testing.T) {
	const whole = "id,airport,inbound_carrier,minutes\nbase,ZZA,,60\nslow,ZZA,QX,120"
	expectDecision(t, atZZA(whole).load(t), onJune30, 70*time.Minute, Decision{TooShort, exactly("slow", 120)})
	expectDecision(t, atZZA(whole[:len(whole)-1]).load(t), onJune30, 70*time.Minute, Decision{Approved, exactly("slow", 12)})
}

func TestAByteOrderMarkIsSkippedAndALineSeparatorIsText(t *testing.T) {
	tables := atZZA("\ufeff,,,,\nid,airport,minutes,inbound_carrier,note\nbase,ZZA,60,,\nno-qx,ZZA,never,QX,a\u2028b\n")
	expectForbidden(t, tables.load(t), onJune30, forbiddenBy("no-qx"))
}

func TestALineBreakInACellIsReportedBeforeAnEarlierBadRow(t *testing.T) {
	tables := atZZA("id,airport,minutes,inbound_carrier,note\nbase,ZZA,60,,\nzb,ZZA,soon,ZB,\nno-qx,ZZA,never,QX,\"\n")
	tables.expectRefusal(t, ErrBadData, "entries, line 4: a cell runs over more than one line")
	tables.replacing(`"`, "").expectRefusal(t, ErrBadData, "entries, line 3: minutes must be a whole number")
}
