package connections

// Helpers for building a book's tables, loading them and checking the answers.

import (
	"errors"
	"math"
	"slices"
	"strings"
	"testing"
	"time"
)

// order has the fields that every order needs, and routeFields has those that it may leave out.
var (
	order = []Field{
		InboundFlight, OutboundFlight, InboundCarrier, OutboundCarrier, InboundTerminal, OutboundTerminal, ArrivalDate,
	}
	routeFields = []Field{Origin, Destination, OriginCountry, DestinationCountry, InboundStatus, OutboundStatus}
)

// A source is all that a book is loaded from. Its methods return changed copies.
type source struct {
	order             []Field
	airports, entries string
}

// with adds a line to the entries.
func (s source) with(entry string) source {
	s.entries += entry + "\n"
	return s
}

// replacing changes the first place in the entries that has this text.
func (s source) replacing(before, after string) source {
	s.entries = strings.Replace(s.entries, before, after, 1)
	return s
}

// without takes a field out of the order.
func (s source) without(field Field) source {
	s.order = slices.DeleteFunc(slices.Clone(s.order), func(each Field) bool { return each == field })
	return s
}

// ledBy makes a field the most important.
func (s source) ledBy(field Field) source {
	s.order = append([]Field{field}, s.without(field).order...)
	return s
}

func (s source) tryLoad() (*Book, error) { return Load(s.order, []byte(s.airports), []byte(s.entries)) }

// load returns a book that's closed when the test ends. `go test -v` shows how long it took.
func (s source) load(t *testing.T) *Book {
	t.Helper()
	start := time.Now()
	book, err := s.tryLoad()
	if err != nil {
		t.Fatal(err)
	}
	t.Logf("loading: %v", time.Since(start))
	t.Cleanup(book.Close)
	return book
}

func (s source) expectRefusal(t *testing.T, want error, mentions string) {
	t.Helper()
	if _, err := s.tryLoad(); !errors.Is(err, want) || !strings.Contains(err.Error(), mentions) {
		t.Errorf("got %v, want %v about %q", err, want, mentions)
	}
}

func exactly(entry string, minutes int64) Requirement {
	return Requirement{Shortest: Ruling{entry, minutes}, Longest: Ruling{entry, minutes}, Exact: true}
}

func between(shortest, longest Ruling) Requirement {
	return Requirement{Shortest: shortest, Longest: longest}
}

func forbiddenBy(entry string) Requirement {
	return Requirement{Exact: true, Forbidden: true, ForbiddenBy: entry}
}

func expectRequirement(t *testing.T, book *Book, connection Connection, want Requirement) {
	t.Helper()
	if got, err := book.Requirement(connection); err != nil || got != want {
		t.Errorf("%v: got %v, %v, want %v", connection, got, err, want)
	}
}

func expectVerdict(t *testing.T, book *Book, connection Connection, layover time.Duration, want Verdict) {
	t.Helper()
	if got, err := book.Check(connection, layover); err != nil || got.Verdict != want {
		t.Errorf("%v in %v: got %v, %v, want %v", connection, layover, got, err, want)
	}
}

func expectDecision(t *testing.T, book *Book, connection Connection, layover time.Duration, want Decision) {
	t.Helper()
	if got, err := book.Check(connection, layover); err != nil || got != want {
		t.Errorf("%v in %v: got %v, %v, want %v", connection, layover, got, err, want)
	}
}

// expectForbidden tries layovers from a negative one to the longest that there is.
func expectForbidden(t *testing.T, book *Book, connection Connection, want Requirement) {
	t.Helper()
	expectRequirement(t, book, connection, want)
	for _, layover := range []time.Duration{-5 * time.Minute, 30 * time.Minute, 17 * time.Hour, 30 * 24 * time.Hour, math.MaxInt64} {
		expectDecision(t, book, connection, layover, Decision{Forbidden, want})
	}
}

// expectBadQuestion checks that nothing is approved, and how the error's message begins after its kind.
func expectBadQuestion(t *testing.T, book *Book, connection Connection, want error, message string) {
	t.Helper()
	got, err := book.Check(connection, 24*time.Hour)
	if !errors.Is(err, want) || errors.Is(err, ErrStopped) || !strings.HasPrefix(err.Error(), want.Error()+": "+message) {
		t.Errorf("%v: got %v, want %v: %s", connection, err, want, message)
	}
	if got != (Decision{}) || got.Verdict != TooShort {
		t.Errorf("%v: got %v beside an error", connection, got)
	}
}
