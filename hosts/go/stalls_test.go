package connections

// The owner's books that once took minutes. Each limit leaves room for a far slower machine.

import (
	"fmt"
	"slices"
	"strings"
	"testing"
	"time"
)

// A row has an entry's cells, by their columns.
type row map[string]any

var hubColumns = []string{
	"id", "minutes", "cancels", "inbound_carrier", "outbound_carrier", "inbound_terminal", "outbound_terminal",
	"inbound_flight", "outbound_flight", "first_date", "last_date", "origin", "destination", "inbound_status",
	"outbound_status",
}

var hubOrder = slices.Concat(order[:6], routeFields, order[6:])

func hubOf(importance []Field, rows ...[]row) source {
	var airports, entries strings.Builder
	airports.WriteString("airport,country,terminals\nHUB,N0,1 2 3 4 5 6\n")
	for n := range 1000 {
		fmt.Fprintf(&airports, "A%d,N%d,\n", n, n%100)
	}
	entries.WriteString("airport," + strings.Join(hubColumns, ","))
	for _, each := range slices.Concat(rows...) {
		entries.WriteString("\nHUB")
		for _, column := range hubColumns {
			entries.WriteString(",")
			if cell, ok := each[column]; ok {
				fmt.Fprint(&entries, cell)
			}
		}
	}
	return source{importance, airports.String(), entries.String()}
}

func baseOf(minutes int) []row { return []row{{"id": "base", "minutes": minutes}} }

func daysInto2027(days int) string {
	return time.Date(2027, time.January, 1+days, 0, 0, 0, 0, time.UTC).Format(time.DateOnly)
}

// fullTable has a time for each pair of terminals and statuses.
func fullTable() (rows []row) {
	statuses := []string{"domestic", "international"}
	for i := range 144 {
		rows = append(rows, row{
			"id": fmt.Sprint("t", i), "minutes": 40 + i%60, "inbound_terminal": 1 + i/24, "outbound_terminal": 1 + i/4%6,
			"inbound_status": statuses[i/2%2], "outbound_status": statuses[i%2],
		})
	}
	return rows
}

func twentyThousandExceptions() (rows []row) {
	flights := func(block int) string { return fmt.Sprintf("%d-%d", 100*block, 100*block+499) }
	for i := 1; i <= 20_000; i++ {
		each := row{}
		unless := func(divisor int, column, cell string) {
			if i%divisor != 0 {
				each[column] = cell
			}
		}
		unless(3, "inbound_carrier", fmt.Sprint("C", i%29))
		unless(4, "outbound_carrier", fmt.Sprint("C", i%31))
		unless(5, "inbound_flight", flights(1+i%89))
		unless(7, "outbound_flight", flights(1+i%83))
		unless(11, "first_date", daysInto2027(i%337))
		unless(13, "origin", fmt.Sprint("A", i%199))
		each["id"], each["minutes"] = fmt.Sprint("e", i), 30+5*len(each)
		rows = append(rows, each)
	}
	return rows
}

func expectWithin(t *testing.T, limit time.Duration, call func()) {
	t.Helper()
	start := time.Now()
	call()
	if spent := time.Since(start); spent > limit {
		t.Fatalf("took %v, want at most %v", spent, limit)
	}
}

func expectPromptly(t *testing.T, book *Book, connection Connection, layover time.Duration, want Decision) {
	t.Helper()
	expectWithin(t, 2*time.Second, func() {
		if got, err := book.Check(connection, layover); err != nil || got != want {
			t.Errorf("%v: got %v, %v, want %v", connection, got, err, want)
		}
	})
}

func TestNoStallUnderAFullTable(t *testing.T) {
	table, exceptions := fullTable(), twentyThousandExceptions()
	hub, shortest := Connection{Airport: "HUB"}, Ruling{"e12012", 35}
	approved := Decision{Approved, between(shortest, Ruling{"t59", 99})}

	book := hubOf(hubOrder, baseOf(120), table, exceptions).load(t)
	expectPromptly(t, book, hub, 99*time.Minute, approved)
	expectPromptly(t, book, Connection{Airport: "HUB", Inbound: Flight{Carrier: "C1"}}, 99*time.Minute, approved)

	book = hubOf(hubOrder, baseOf(120), table[:143], exceptions).load(t)
	expectPromptly(t, book, hub, 99*time.Minute, Decision{Depends, between(shortest, Ruling{"base", 120})})

	abroad := []row{{"id": "abroad", "minutes": "never", "inbound_status": "international"}}
	book = hubOf(hubOrder, baseOf(60), abroad, table, exceptions).load(t)
	expectPromptly(t, book, hub, 99*time.Minute, approved)
}
