// Package connections says how long a passenger needs to change flights at an airport.
//
// The rules are in a library written in Stet, and this package only carries values to and from it.
package connections

import (
	"errors"
	"time"
)

// A Field is a detail of a connection that an entry can put a condition on.
type Field uint8

// A Flight holds what's known about one flight. A zero value means "not known yet".
type Flight struct {
	Carrier  string
	Number   int
	Terminal string // at the connecting airport
}

// A Date is a day on the calendar, in a year from 1000 to 9999. The zero Date means "not known yet".
type Date struct {
	Year  int
	Month time.Month
	Day   int
}

// DateOf returns the date of t in its own location, which should be the airport's. The zero Time
// gives the zero Date.
func DateOf(t time.Time) Date {
	if t.IsZero() {
		return Date{}
	}
	year, month, day := t.Date()
	return Date{year, month, day}
}

// A Connection is a change from one flight to another.
type Connection struct {
	Airport  string
	Inbound  Flight
	Outbound Flight
	Date     Date // when the inbound flight arrives, in the airport's local time

	// The airports that the inbound flight comes from and the outbound flight goes to. One that's
	// empty may be anywhere.
	Origin, Destination string
}

// A Ruling is an entry's id, and the minutes that it requires.
type Ruling struct {
	Entry   string
	Minutes int64
}

// A Requirement holds the shortest and longest times that a connection could need. Each is the real
// answer for some choice of the missing details. They come only from entries that have minutes, so
// they can't say whether a connection may be sold. Ask Check for that.
type Requirement struct {
	Shortest, Longest Ruling

	// Exact is true if only one entry can govern, as it always is when no detail is missing.
	// Shortest and Longest are then the same.
	Exact bool

	// Forbidden is true if the connection can't be sold, whatever its layover and missing details.
	// It has no times, so Shortest and Longest are empty.
	Forbidden bool

	// ForbiddenBy is the id of an entry that says never, and governs some choice of the missing
	// details. It's empty if there's no such entry, and only then can a layover be approved.
	ForbiddenBy string
}

// A Verdict says whether a layover is long enough. Only an Approved connection may be sold.
type Verdict uint8

func (v Verdict) String() string {
	switch v {
	case Approved:
		return "approved"
	case Depends:
		return "depends"
	case Forbidden:
		return "forbidden"
	default:
		return "too short"
	}
}

// A Decision is a verdict, and the requirement that it rests on.
type Decision struct {
	Verdict Verdict
	Requirement
}

// Each error from this package wraps one of these, for errors.Is.
var (
	ErrBadData         = errors.New("bad data")
	ErrConflictingTie  = errors.New("conflicting tie")
	ErrUnknownAirport  = errors.New("unknown airport")
	ErrUnknownTerminal = errors.New("unknown terminal")
	ErrClosed          = errors.New("the book is closed")

	// ErrBadRoute means that the connection is at an airport that has no terminals, or that's its
	// own origin or destination.
	ErrBadRoute = errors.New("bad route")

	// ErrMalformed means that a detail of a question is malformed, such as a lower-case code or
	// February 30. The message names the detail.
	ErrMalformed = errors.New("malformed detail")

	// ErrStopped means that the library couldn't finish the call, or that Load was given a Field
	// that isn't one of the constants. The book can still be used.
	ErrStopped = errors.New("call stopped")
)
