// Booking is a small caller, which decides which of a search's results may be offered for sale.
package main

import (
	"cmp"
	_ "embed"
	"fmt"
	"io"
	"log"
	"os"
	"text/tabwriter"
	"time"

	"example.com/connections"
)

//go:embed airports.csv
var airports []byte

//go:embed entries.csv
var entries []byte

var importance = []connections.Field{
	connections.Origin, connections.InboundStatus,
	connections.InboundFlight, connections.OutboundFlight,
	connections.InboundCarrier, connections.OutboundCarrier,
	connections.InboundTerminal, connections.OutboundTerminal,
	connections.ArrivalDate,
}

// An itinerary is what the site's own flight search finds. Its times are in the airport's zone.
type itinerary struct {
	origin, airport, destination string
	inbound, outbound            connections.Flight
	arrives, departs             time.Time
}

func search() []itinerary {
	zone := time.FixedZone("ZZA", 2*60*60)
	june := time.Date(2027, time.June, 30, 23, 30, 0, 0, zone)
	july := time.Date(2027, time.July, 1, 0, 30, 0, 0, zone)
	flight := func(carrier string, number int, terminal string) connections.Flight {
		return connections.Flight{Carrier: carrier, Number: number, Terminal: terminal}
	}
	return []itinerary{
		{"ZZB", "ZZA", "ZZC", flight("QX", 101, "1"), flight("QX", 202, "2"), june, june.Add(35 * time.Minute)},
		{"ZZB", "ZZA", "ZZC", flight("QX", 103, "1"), flight("QX", 204, "2"), july, july.Add(35 * time.Minute)},
		{"ZZQ", "ZZA", "ZZC", flight("QX", 810, "1"), flight("QX", 206, "2"), june, june.Add(70 * time.Minute)},
		{"ZZP", "ZZA", "ZZC", flight("QX", 820, "1"), flight("QX", 206, "2"), june, june.Add(70 * time.Minute)},
		{"", "ZZA", "ZZC", flight("QX", 830, "1"), flight("QX", 206, "2"), june, june.Add(70 * time.Minute)},
		{"ZZB", "ZZA", "ZZC", flight("ZB", 310, "1"), flight("QX", 206, ""), june, june.Add(70 * time.Minute)},
		{"ZZB", "ZZA", "ZZC", flight("ZB", 310, "1"), flight("QX", 208, ""), june, june.Add(90 * time.Minute)},
		{"ZZQ", "ZZA", "ZZC", flight("QX", 812, "2"), flight("QX", 210, "2"), june, june.Add(17 * time.Hour)},
		{"ZZQ", "ZZA", "ZZC", flight("QX", 814, ""), flight("QX", 210, "2"), june, june.Add(17 * time.Hour)},
	}
}

func run(out io.Writer) error {
	book, err := connections.Load(importance, airports, entries)
	if err != nil {
		return err
	}
	defer book.Close()

	table := tabwriter.NewWriter(out, 0, 0, 2, ' ', 0)
	fmt.Fprintln(table, "ARRIVES\tFROM\tTO\tLAYOVER\tVERDICT\tNEEDS")
	for _, trip := range search() {
		layover := trip.departs.Sub(trip.arrives)
		decision, err := book.Check(connections.Connection{
			Airport:     trip.airport,
			Inbound:     trip.inbound,
			Outbound:    trip.outbound,
			Date:        connections.DateOf(trip.arrives),
			Origin:      trip.origin,
			Destination: trip.destination,
		}, layover)
		if err != nil {
			return err
		}
		fmt.Fprintf(table, "%s\t%s\t%s\t%.0f\t%s\t%s\n", trip.arrives.Format("Jan 2"), label(trip.origin, trip.inbound),
			label(trip.destination, trip.outbound), layover.Minutes(), decision.Verdict, needs(decision.Requirement))
	}
	return table.Flush()
}

func label(farEnd string, flight connections.Flight) string {
	return fmt.Sprintf("%s %s%d T%s", cmp.Or(farEnd, "???"), flight.Carrier, flight.Number, cmp.Or(flight.Terminal, "?"))
}

func needs(r connections.Requirement) string {
	if r.Forbidden {
		return fmt.Sprintf("never (%s)", r.ForbiddenBy)
	}
	text := fmt.Sprintf("%d (%s)", r.Shortest.Minutes, r.Shortest.Entry)
	if r.Longest != r.Shortest {
		text += fmt.Sprintf(" to %d (%s)", r.Longest.Minutes, r.Longest.Entry)
	}
	if r.ForbiddenBy != "" {
		text += fmt.Sprintf(", or never (%s)", r.ForbiddenBy)
	}
	return text
}

func main() {
	if err := run(os.Stdout); err != nil {
		log.Fatal(err)
	}
}
