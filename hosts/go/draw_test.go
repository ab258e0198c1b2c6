package connections

// Draws the books and questions for model_test.go, and writes the books as CSV.

import (
	"fmt"
	"math/rand"
	"slices"
	"strings"
)

// Airports share terminals' names, and some codes are prefixes of others or look like numbers.
var (
	modelAirports  = []string{"ZZA", "ZZB", "ZZ", "007"}
	modelTerminals = []string{"1", "10", "01", "2", "N"}
	modelCountries = []string{"XA", "XB", "ZZ"}
)

const firstDate, lastDate = 10000101, 99991231

func pick[T any](rng *rand.Rand, all []T) T { return all[rng.Intn(len(all))] }

func maybe[T any](rng *rand.Rand, percent int, value T) (orZero T) {
	if rng.Intn(100) < percent {
		return value
	}
	return orZero
}

func shuffled[T any](rng *rand.Rand, all []T) []T {
	all = slices.Clone(all)
	rng.Shuffle(len(all), func(i, j int) { all[i], all[j] = all[j], all[i] })
	return all
}

func drawModel(rng *rand.Rand) *model {
	low := pick(rng, []int{1, 99, 5000})
	high := pick(rng, []int{low + 1, 9998})
	m := &model{
		order:        shuffled(rng, order),
		numberBlocks: []span{{1, low}, {low + 1, high}, {high + 1, 9999}},
		dateBlocks: pick(rng, [][]span{
			{{firstDate, 20271231}, {20280101, 20280229}, {20280301, lastDate}},
			{{firstDate, 20270303}, {20270304, 20270304}, {20270305, lastDate}},
			{{firstDate, 19691231}, {19700101, 99991230}, {lastDate, lastDate}},
		}),
	}
	for _, code := range shuffled(rng, modelAirports)[:1+rng.Intn(3)] {
		m.addEntries(rng, m.addAirport(rng, code, "", 1+rng.Intn(4)))
	}
	return m
}

// drawModelWithRoutes has fewer blocks and terminals, so that there's time to try every pair of routes.
func drawModelWithRoutes(rng *rand.Rand) *model {
	m := &model{
		order:        shuffled(rng, slices.Concat(order, routeFields)),
		hasRoutes:    true,
		numberBlocks: []span{{1, 9999}},
		dateBlocks:   []span{{firstDate, 20271231}, {20280101, lastDate}},
	}
	hasCountries := rng.Intn(5) > 0
	for at, code := range shuffled(rng, modelAirports)[:1+rng.Intn(4)] {
		if hasCountries {
			m.addAirport(rng, code, pick(rng, modelCountries), max(1-at, rng.Intn(3)))
		} else {
			m.addAirport(rng, code, "", 1+rng.Intn(2))
		}
	}
	m.airports = shuffled(rng, m.airports)
	for _, airport := range m.airports {
		if len(airport.terminals) > 0 {
			m.addEntries(rng, airport)
		}
	}
	return m
}

// sayingNever has some or most of a book's exceptions say never, and now and then a default.
// It may repeat an entry, so that never often ties with a number or with never.
func sayingNever(draw func(*rand.Rand) *model) func(*rand.Rand) *model {
	return func(rng *rand.Rand) *model {
		m, percent := draw(rng), pick(rng, []int{40, 90})
		if twin := *pick(rng, m.entries); twin.cancels == "" && rng.Intn(3) == 0 {
			twin.id += " twin"
			m.entries = append(m.entries, &twin)
		}
		for _, entry := range m.entries {
			if slices.ContainsFunc(m.order, entry.names) {
				entry.never = entry.cancels == "" && rng.Intn(100) < percent
			} else {
				entry.never = entry.cancels == "" && rng.Intn(30) == 0
			}
		}
		return m
	}
}

func (m *model) addAirport(rng *rand.Rand, code, country string, terminals int) modelAirport {
	airport := modelAirport{code: code, country: country}
	for range terminals {
		airport.terminals = append(airport.terminals, pick(rng, modelTerminals))
	}
	m.airports = append(m.airports, airport)
	return airport
}

func (m *model) addEntries(rng *rand.Rand, airport modelAirport) {
	m.entries = append(m.entries, &modelEntry{id: airport.code + " default", airport: airport.code, minutes: 15 * rng.Int63n(5)})
	for range rng.Intn(8) {
		exception := m.addEntry(rng, airport)
		for slices.ContainsFunc(m.order, exception.names) && rng.Intn(4) == 0 {
			m.addEntry(rng, airport).cancels = exception.id
		}
	}
}

// drawRoute describes part of a route that can exist, and now and then takes the rest from another.
func (m *model) drawRoute(rng *rand.Rand, hub modelAirport) modelRoute {
	if !m.hasRoutes {
		return modelRoute{}
	}
	route := pick(rng, m.routes(hub))
	if other := pick(rng, m.routes(hub)); rng.Intn(10) == 0 {
		route.country, route.status = pick(rng, []string{route.country, other.country}), other.status
	}
	cell := func(value string) string { return maybe(rng, 30, strings.TrimPrefix(value, unlisted)) }
	return modelRoute{cell(route.airport), cell(route.country), cell(route.status)}
}

func (m *model) addEntry(rng *rand.Rand, airport modelAirport) *modelEntry {
	drawRange := func(blocks []span) span {
		a, b := pick(rng, blocks), pick(rng, blocks)
		return maybe(rng, 30, span{min(a.first, b.first), max(a.last, b.last)})
	}
	drawSide := func() modelFlight {
		return modelFlight{
			maybe(rng, 30, pick(rng, modelCarriers[:2])), maybe(rng, 30, pick(rng, airport.terminals)), drawRange(m.numberBlocks),
			m.drawRoute(rng, airport),
		}
	}
	entry := &modelEntry{
		id:      fmt.Sprint(pick(rng, []string{"e", "E", "é", "a,b ", `6" `, "0"}), len(m.entries)),
		airport: airport.code, minutes: 15 * rng.Int63n(5),
		inbound: drawSide(), outbound: drawSide(), dates: drawRange(m.dateBlocks),
	}
	m.entries = append(m.entries, entry)
	return entry
}

// drawQuestion uses the ends of the blocks, and now and then an airport or a terminal that may not be listed.
func (m *model) drawQuestion(rng *rand.Rand) Connection {
	airport := pick(rng, m.airports)
	switch rng.Intn(10) {
	case 0:
		airport.code = pick(rng, modelAirports)
	case 1:
		airport.terminals = modelTerminals
	}
	if len(airport.terminals) == 0 {
		airport.terminals = modelTerminals
	}
	known := pick(rng, []int{30, 70, 100})
	drawEnd := func(blocks []span) int {
		block := pick(rng, blocks)
		return pick(rng, []int{block.first, block.last})
	}
	drawSide := func() Flight {
		return Flight{
			maybe(rng, known, pick(rng, modelCarriers)), maybe(rng, known, drawEnd(m.numberBlocks)),
			maybe(rng, known, pick(rng, airport.terminals)),
		}
	}
	drawFarEnd := func() string {
		if !m.hasRoutes {
			return ""
		} else if rng.Intn(20) == 0 {
			return pick(rng, modelAirports)
		}
		return maybe(rng, known, strings.TrimPrefix(pick(rng, m.routes(airport)).airport, unlisted))
	}
	return Connection{
		Airport: airport.code, Inbound: drawSide(), Outbound: drawSide(),
		Date:   maybe(rng, known, dateOfNumber(drawEnd(m.dateBlocks))),
		Origin: drawFarEnd(), Destination: drawFarEnd(),
	}
}

func (m *model) tables(rng *rand.Rand) (airportsCSV, entriesCSV string) {
	airportRows := [][]string{{"airport", "country", "terminals", "note"}}
	for _, airport := range m.airports {
		airportRows = append(airportRows, []string{
			airport.code, airport.country, strings.Join(airport.terminals, " "), maybe(rng, 30, "a, b"),
		})
	}
	entryRows := [][]string{{
		"id", "airport", "minutes", "cancels", "inbound_carrier", "outbound_carrier", "inbound_terminal",
		"outbound_terminal", "inbound_flight", "outbound_flight", "first_date", "last_date", "note",
		"origin", "origin_country", "inbound_status", "destination", "destination_country", "outbound_status",
	}}
	for _, e := range shuffled(rng, m.entries) {
		minutes := ""
		if e.never {
			minutes = "never"
		} else if e.cancels == "" {
			minutes = fmt.Sprint(e.minutes)
		}
		first, last := dateCells(e.dates)
		from, to := e.inbound.route, e.outbound.route
		entryRows = append(entryRows, []string{
			e.id, e.airport, minutes, e.cancels, e.inbound.carrier, e.outbound.carrier, e.inbound.terminal,
			e.outbound.terminal, flightCell(e.inbound.numbers), flightCell(e.outbound.numbers), first, last,
			maybe(rng, 10, `"`),
			from.airport, from.country, from.status, to.airport, to.country, to.status,
		})
	}
	return writeCSV(rng, airportRows), writeCSV(rng, entryRows)
}

func flightCell(numbers span) string {
	switch {
	case numbers == span{}:
		return ""
	case numbers.first == numbers.last:
		return fmt.Sprint(numbers.first)
	}
	return fmt.Sprintf("%d-%d", numbers.first, numbers.last)
}

// dateCells leaves at most one end of a range open, since two empty cells would name no date.
func dateCells(dates span) (first, last string) {
	cell := func(n int) string { return fmt.Sprintf("%04d-%02d-%02d", n/10000, n/100%100, n%100) }
	switch {
	case dates == span{}:
		return "", ""
	case dates.first == firstDate:
		return "", cell(dates.last)
	case dates.last == lastDate:
		return cell(dates.first), ""
	}
	return cell(dates.first), cell(dates.last)
}

// writeCSV puts the columns in any order, may leave out unused ones or add empty rows, and varies the quotes, spaces and line ends.
func writeCSV(rng *rand.Rand, rows [][]string) string {
	columns := slices.DeleteFunc(rng.Perm(len(rows[0])), func(column int) bool {
		return rng.Intn(2) == 0 && !slices.ContainsFunc(rows[1:], func(row []string) bool { return row[column] != "" })
	})
	var lines []string
	for _, row := range rows {
		var cells []string
		for _, column := range columns {
			if cell := row[column]; strings.ContainsAny(cell, `,"`) || rng.Intn(10) == 0 {
				cells = append(cells, `"`+strings.ReplaceAll(cell, `"`, `""`)+`"`)
			} else {
				cells = append(cells, maybe(rng, 10, " ")+cell+maybe(rng, 10, " "))
			}
		}
		if rng.Intn(10) == 0 {
			lines = append(lines, strings.Repeat(",", len(cells)-1))
		}
		lines = append(lines, strings.Join(cells, ","))
	}
	lineEnd := pick(rng, []string{"\n", "\r\n"})
	return maybe(rng, 20, "\ufeff") + strings.Join(lines, lineEnd) + maybe(rng, 50, lineEnd)
}
