package connections

// Compares random books with a slow model, by the way that a booking site uses: CSV in, Check out.
// The model is written from SPEC.md, NOTES.md and README.md, and tries every kind of connection.

import (
	"cmp"
	"errors"
	"math/rand"
	"regexp"
	"slices"
	"strconv"
	"strings"
	"testing"
	"time"
)

// A span includes both ends. The zero span is no condition.
type span struct{ first, last int }

func (s span) allows(n int) bool { return s == span{} || s.first <= n && n <= s.last }

// A modelRoute is a flight's far end, or the conditions on one.
type modelRoute struct{ airport, country, status string }

func (m modelRoute) matches(route modelRoute) bool {
	return (m.airport == "" || m.airport == route.airport) && (m.country == "" || m.country == route.country) &&
		(m.status == "" || m.status == route.status)
}

// A trip is a connection with every detail known.
type trip struct {
	Connection
	from, to modelRoute
}

type modelFlight struct {
	carrier, terminal string
	numbers           span
	route             modelRoute
}

func (m modelFlight) matches(flight Flight) bool {
	return (m.carrier == "" || m.carrier == flight.Carrier) &&
		(m.terminal == "" || m.terminal == flight.Terminal) && m.numbers.allows(flight.Number)
}

type modelEntry struct {
	id, airport, cancels string
	minutes              int64
	never                bool // in place of the minutes
	inbound, outbound    modelFlight
	dates                span // as numbers such as 20270701
}

func (e *modelEntry) matches(c trip) bool {
	return e.airport == c.Airport && e.inbound.matches(c.Inbound) && e.outbound.matches(c.Outbound) &&
		e.inbound.route.matches(c.from) && e.outbound.route.matches(c.to) &&
		e.dates.allows(c.Date.Year*10000+int(c.Date.Month)*100+c.Date.Day)
}

func (e *modelEntry) agreesWith(other *modelEntry) bool {
	return e.never == other.never && (e.never || e.minutes == other.minutes)
}

func (e *modelEntry) names(field Field) bool {
	return [...]bool{
		InboundCarrier: e.inbound.carrier != "", OutboundCarrier: e.outbound.carrier != "",
		InboundTerminal: e.inbound.terminal != "", OutboundTerminal: e.outbound.terminal != "",
		InboundFlight: e.inbound.numbers != span{}, OutboundFlight: e.outbound.numbers != span{},
		ArrivalDate: e.dates != span{},
		Origin:      e.inbound.route.airport != "", Destination: e.outbound.route.airport != "",
		OriginCountry: e.inbound.route.country != "", DestinationCountry: e.outbound.route.country != "",
		InboundStatus: e.inbound.route.status != "", OutboundStatus: e.outbound.route.status != "",
	}[field]
}

type modelAirport struct {
	code, country string
	terminals     []string
}

type model struct {
	order     []Field
	airports  []modelAirport
	entries   []*modelEntry
	hasRoutes bool

	// Every range is made of whole blocks, so one value can stand for the rest of its block.
	numberBlocks, dateBlocks []span
}

// Entries never name the last of these, so it stands for all other carriers.
var modelCarriers = []string{"QX", "7Q", "Q"}

func (m *model) inForce(c trip) (found []*modelEntry) {
	for _, entry := range m.entries {
		cancelsIt := func(other *modelEntry) bool { return other.cancels == entry.id && other.matches(c) }
		if entry.cancels == "" && entry.matches(c) && !slices.ContainsFunc(m.entries, cancelsIt) {
			found = append(found, entry)
		}
	}
	return found
}

// precedence is negative if a is the more important entry, and 0 if they tie.
func (m *model) precedence(a, b *modelEntry) int {
	for _, field := range m.order {
		if a.names(field) && !b.names(field) {
			return -1
		} else if b.names(field) && !a.names(field) {
			return 1
		}
	}
	return 0
}

func choices[T comparable](known T, all []T) []T {
	var unknown T
	if known == unknown {
		return all
	}
	return []T{known}
}

const unlisted = "(one that isn't listed)"

// routes returns each other airport, and an unlisted one in each country and in an unlisted country.
func (m *model) routes(hub modelAirport) (found []modelRoute) {
	add := func(airport, country string) {
		route := modelRoute{airport, country, "international"}
		if hub.country == "" {
			route = modelRoute{airport: airport}
		} else if country == hub.country {
			route.status = "domestic"
		}
		if airport != hub.code && !slices.Contains(found, route) {
			found = append(found, route)
		}
	}
	add(unlisted, unlisted)
	if m.hasRoutes {
		for _, airport := range m.airports {
			add(airport.code, airport.country)
			add(unlisted, airport.country)
		}
	}
	return found
}

func (m *model) completions(airport modelAirport, c Connection) (found []trip) {
	routes, connections := m.routes(airport), m.completionsButRoutes(airport, c)
	for _, from := range routes {
		for _, to := range routes {
			if (modelRoute{airport: c.Origin}).matches(from) && (modelRoute{airport: c.Destination}).matches(to) {
				for _, connection := range connections {
					found = append(found, trip{connection, from, to})
				}
			}
		}
	}
	return found
}

func (m *model) completionsButRoutes(airport modelAirport, c Connection) (found []Connection) {
	var numbers []int
	var dates []Date
	for _, block := range m.numberBlocks {
		numbers = append(numbers, block.first)
	}
	for _, block := range m.dateBlocks {
		dates = append(dates, dateOfNumber(block.first))
	}
	flights := func(known Flight) (all []Flight) {
		for _, carrier := range choices(known.Carrier, modelCarriers) {
			for _, number := range choices(known.Number, numbers) {
				for _, terminal := range choices(known.Terminal, airport.terminals) {
					all = append(all, Flight{carrier, number, terminal})
				}
			}
		}
		return all
	}
	for _, inbound := range flights(c.Inbound) {
		for _, outbound := range flights(c.Outbound) {
			for _, date := range choices(c.Date, dates) {
				found = append(found, Connection{Airport: airport.code, Inbound: inbound, Outbound: outbound, Date: date})
			}
		}
	}
	return found
}

func dateOfNumber(n int) Date { return Date{n / 10000, time.Month(n / 100 % 100), n % 100} }

// refusal returns the error that Load should give: the first airport's fault, if any has one.
func (m *model) refusal() error {
	for _, airport := range m.airports {
		world := m.completions(airport, Connection{})
		for _, entry := range m.entries {
			if entry.airport == airport.code && !slices.ContainsFunc(world, entry.matches) {
				return ErrBadData
			}
			if entry.airport == airport.code && entry.never && !slices.ContainsFunc(m.order, entry.names) {
				return ErrBadData
			}
			for _, target := range m.entries {
				matchesBoth := func(c trip) bool { return entry.matches(c) && target.matches(c) }
				if entry.airport == airport.code && entry.cancels == target.id && !slices.ContainsFunc(world, matchesBoth) {
					return ErrBadData
				}
			}
		}
		for _, connection := range world {
			found := m.inForce(connection)
			for at, a := range found {
				for _, b := range found[:at] {
					if !a.agreesWith(b) && m.precedence(a, b) == 0 {
						return ErrConflictingTie
					}
				}
			}
		}
	}
	return nil
}

// possibilities returns each entry that governs some completion. Those with minutes have the shortest
// time first, and those that say never have the most important first.
func (m *model) possibilities(airport modelAirport, c Connection) (found []Ruling, forbidders []*modelEntry) {
	byPrecedence := func(a, b *modelEntry) int { return cmp.Or(m.precedence(a, b), cmp.Compare(a.id, b.id)) }
	for _, complete := range m.completions(airport, c) {
		winner := slices.MinFunc(m.inForce(complete), byPrecedence)
		if winner.never {
			forbidders = append(forbidders, winner)
		} else if ruling := (Ruling{winner.id, winner.minutes}); !slices.Contains(found, ruling) {
			found = append(found, ruling)
		}
	}
	slices.SortFunc(found, func(a, b Ruling) int { return cmp.Compare(a.Minutes, b.Minutes) })
	slices.SortFunc(forbidders, byPrecedence)
	return found, slices.Compact(forbidders)
}

// expectAgreement returns the kind of answer that the question had.
func (m *model) expectAgreement(t *testing.T, book *Book, c Connection) string {
	expectRefusal := func(want error) string {
		expectBadQuestion(t, book, c, want, "")
		return want.Error()
	}
	at := slices.IndexFunc(m.airports, func(each modelAirport) bool { return each.code == c.Airport })
	if at < 0 {
		return expectRefusal(ErrUnknownAirport)
	}
	if len(m.airports[at].terminals) == 0 {
		return expectRefusal(ErrBadRoute)
	}
	for _, terminal := range []string{c.Inbound.Terminal, c.Outbound.Terminal} {
		if terminal != "" && !slices.Contains(m.airports[at].terminals, terminal) {
			return expectRefusal(ErrUnknownTerminal)
		}
	}
	for _, end := range []string{c.Origin, c.Destination} {
		if end == c.Airport {
			return expectRefusal(ErrBadRoute)
		} else if end != "" && !slices.ContainsFunc(m.airports, func(each modelAirport) bool { return each.code == end }) {
			return expectRefusal(ErrUnknownAirport)
		}
	}

	possible, forbidders := m.possibilities(m.airports[at], c)
	exact, firstForbidder := len(possible)+len(forbidders) == 1, ""
	if len(forbidders) > 0 {
		firstForbidder = forbidders[0].id
	}
	if len(possible) == 0 {
		expectForbidden(t, book, c, Requirement{Exact: exact, Forbidden: true, ForbiddenBy: firstForbidder})
		if exact {
			return "forbidden"
		}
		return "forbidden by several"
	}

	least, most := possible[0].Minutes, possible[len(possible)-1].Minutes
	got, err := book.Requirement(c)
	if err != nil || got.Exact != exact || got.Forbidden || got.ForbiddenBy != firstForbidder ||
		got.Shortest.Minutes != least || got.Longest.Minutes != most ||
		!slices.Contains(possible, got.Shortest) || !slices.Contains(possible, got.Longest) {
		t.Errorf("%v: got %v, %v, want the ends of %v, and %q to forbid it", c, got, err, possible, firstForbidder)
	}

	shortest, longest := time.Duration(least)*time.Minute, time.Duration(most)*time.Minute
	for _, layover := range []time.Duration{shortest - 1, shortest, longest - 1, longest, 17 * time.Hour} {
		want := Decision{Depends, got}
		if layover >= longest && firstForbidder == "" {
			want.Verdict = Approved
		} else if layover < shortest {
			want.Verdict = TooShort
		}
		expectDecision(t, book, c, layover, want)
	}
	if got.Exact {
		return "exact"
	} else if firstForbidder != "" {
		return "partly forbidden"
	}
	return "bounds"
}

var tieMessage = regexp.MustCompile(`entries (.+) and (.+) are equally important, and disagree about (.+)`)

// readExample reads the details in a tie's error, such as "inbound_terminal 3, date 2027-03-10".
func readExample(example string) trip {
	details := map[string]string{}
	for _, detail := range strings.Split(example, ", ") {
		name, value, _ := strings.Cut(detail, " ")
		details[name] = strings.ReplaceAll(value, "(one that no entry names)", modelCarriers[2])
	}
	number := func(name string) int {
		n, _ := strconv.Atoi(strings.ReplaceAll(details[name], "-", "")) // 0 is a missing detail.
		return n
	}
	flight := func(side string) Flight {
		return Flight{details[side+"_carrier"], number(side + "_flight"), details[side+"_terminal"]}
	}
	return trip{
		Connection{Inbound: flight("inbound"), Outbound: flight("outbound"), Date: dateOfNumber(number("date"))},
		modelRoute{details["origin"], details["origin_country"], details["inbound_status"]},
		modelRoute{details["destination"], details["destination_country"], details["outbound_status"]},
	}
}

// isTrueTie says whether the entries in an error tie and disagree about every connection that fits its example,
// and such a connection can exist.
func (m *model) isTrueTie(message string) bool {
	parts := tieMessage.FindStringSubmatch(message)
	entry := func(id string) *modelEntry {
		return m.entries[slices.IndexFunc(m.entries, func(each *modelEntry) bool { return each.id == id })]
	}
	a, b := entry(parts[1]), entry(parts[2])
	at := slices.IndexFunc(m.airports, func(each modelAirport) bool { return each.code == a.airport })
	example := readExample(parts[3])
	fitting := slices.DeleteFunc(m.completions(m.airports[at], example.Connection), func(each trip) bool {
		return !example.from.matches(each.from) || !example.to.matches(each.to)
	})
	for _, connection := range fitting {
		if found := m.inForce(connection); !slices.Contains(found, a) || !slices.Contains(found, b) {
			return false
		}
	}
	return len(fitting) > 0 && !a.agreesWith(b) && m.precedence(a, b) == 0
}

func TestRandomBooksAgreeWithTheModel(t *testing.T) { compareRandomBooks(t, drawModel) }

func TestRandomBooksWithRoutesAgreeWithTheModel(t *testing.T) {
	compareRandomBooks(t, drawModelWithRoutes, "bad route")
}

func TestRandomBooksThatSayNeverAgreeWithTheModel(t *testing.T) {
	for _, draw := range []func(*rand.Rand) *model{drawModel, drawModelWithRoutes} {
		compareRandomBooks(t, sayingNever(draw), "forbidden", "forbidden by several", "partly forbidden")
	}
}

func compareRandomBooks(t *testing.T, draw func(*rand.Rand) *model, moreKinds ...string) {
	seen := map[string]int{}
	for seed := range int64(400) {
		rng := rand.New(rand.NewSource(seed))
		m := draw(rng)
		airportsCSV, entriesCSV := m.tables(rng)
		book, err := source{m.order, airportsCSV, entriesCSV}.tryLoad()
		if want := m.refusal(); !errors.Is(err, want) {
			t.Errorf("loading: got %v, want %v", err, want)
		} else if want != nil {
			seen[want.Error()]++
			if want == ErrConflictingTie && !m.isTrueTie(err.Error()) {
				t.Errorf("this isn't so: %v", err)
			}
		} else {
			for range 20 {
				seen[m.expectAgreement(t, book, m.drawQuestion(rng))]++
			}
			book.Close()
		}
		if t.Failed() {
			t.Fatalf("seed %d, order %v:\n%s\n%s", seed, m.order, airportsCSV, entriesCSV)
		}
	}

	// The comparison would show little if what's drawn were nearly all of one kind.
	t.Log(seen)
	for _, kind := range append(moreKinds, "bad data", "conflicting tie", "unknown airport", "unknown terminal", "exact", "bounds") {
		if seen[kind] < 40 {
			t.Errorf("only %d of the outcomes were %q", seen[kind], kind)
		}
	}
}
