package connections

// Writes the large books of size_test.go and stalls_test.go. All their entries are for one airport, HUB.

import (
	"fmt"
	"maps"
	"slices"
	"strings"
	"testing"
	"time"
)

// skipIfShort marks a test that has a time limit, or would take too long under the race detector.
// test/hosts.sh passes -short to that run alone.
func skipIfShort(t *testing.T) {
	t.Helper()
	if testing.Short() {
		t.Skip("large book")
	}
}

// A row has an entry's cells, by their columns.
type row map[string]any

// filled takes out the cells that maybe left empty.
func (r row) filled() row {
	maps.DeleteFunc(r, func(_ string, cell any) bool { return cell == "" })
	return r
}

// columnsOf returns the columns that any of the rows has, in alphabetical order.
func columnsOf(rows ...row) (columns []string) {
	for _, each := range rows {
		for column := range each {
			if !slices.Contains(columns, column) {
				columns = append(columns, column)
			}
		}
	}
	slices.Sort(columns)
	return columns
}

func hubOf(importance []Field, airports string, groups ...[]row) source {
	rows := slices.Concat(groups...)
	columns := columnsOf(rows...)

	var entries strings.Builder
	entries.WriteString("airport," + strings.Join(columns, ","))
	for _, each := range rows {
		entries.WriteString("\nHUB")
		for _, column := range columns {
			entries.WriteString(",")
			if cell, ok := each[column]; ok {
				fmt.Fprint(&entries, cell)
			}
		}
	}
	return source{importance, airports, entries.String()}
}

func baseOf(minutes int) []row { return []row{{"id": "base", "minutes": minutes}} }

func daysInto2027(days int) string {
	return time.Date(2027, time.January, 1+days, 0, 0, 0, 0, time.UTC).Format(time.DateOnly)
}

// HUB is alone, or the first of about 1,000 airports, or the last of 4,000.
var (
	hubAlone   = "airport,terminals\nHUB,1 2 3 4 5 6\n"
	continent  = "airport,country,terminals\nHUB,N0,1 2 3 4 5 6\n" + farAirports(1000, 100)
	wholeWorld = "airport,country,terminals\n" + farAirports(3999, 200) + "HUB,N199,1 2 3 4 5 6\n"
)

// farAirports lists A0, A1 and so on, which take turns in the countries N0, N1 and so on.
func farAirports(count, countries int) string {
	var lines strings.Builder
	for n := range count {
		fmt.Fprintf(&lines, "A%d,N%d,\n", n, n%countries)
	}
	return lines.String()
}
