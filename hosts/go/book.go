package connections

// #cgo CFLAGS: -I${SRCDIR}/lib
// #cgo LDFLAGS: ${SRCDIR}/lib/libconnections.a
// #include <stdlib.h>
// #include <connections.h>
import "C"

import (
	"embed"
	"fmt"
	"runtime"
	"sync"
	"time"
	"unsafe"
)

// Go's build cache and `go mod vendor` only notice the library's files if they're embedded.
//
//go:embed lib/*.a lib/*.c lib/*.h
var _ embed.FS

const (
	InboundCarrier   Field = C.connections_Field_inbound_carrier
	OutboundCarrier  Field = C.connections_Field_outbound_carrier
	InboundTerminal  Field = C.connections_Field_inbound_terminal
	OutboundTerminal Field = C.connections_Field_outbound_terminal
	InboundFlight    Field = C.connections_Field_inbound_flight
	OutboundFlight   Field = C.connections_Field_outbound_flight
	ArrivalDate      Field = C.connections_Field_date

	// An order may leave these out, if no entry names them.
	Origin             Field = C.connections_Field_origin
	Destination        Field = C.connections_Field_destination
	OriginCountry      Field = C.connections_Field_origin_country
	DestinationCountry Field = C.connections_Field_destination_country
	InboundStatus      Field = C.connections_Field_inbound_status
	OutboundStatus     Field = C.connections_Field_outbound_status
)

const (
	// TooShort is the zero Verdict, so the Decision beside an error approves nothing.
	TooShort Verdict = C.connections_Verdict_too_short
	// Depends means that there's enough time for only some choices of the missing details. The
	// others need more, or are forbidden.
	Depends  Verdict = C.connections_Verdict_depends
	Approved Verdict = C.connections_Verdict_approved
	// Forbidden means that no layover would do, whatever the missing details turn out to be.
	Forbidden Verdict = C.connections_Verdict_forbidden
)

// A Book holds the minimum connection times of many airports. Any number of goroutines may use it at
// once. Its memory is outside Go's heap, so Close it when it's no longer needed.
type Book struct {
	mutex  sync.RWMutex // keeps Close from freeing what a call is reading
	memory *arena[C.connections_BookOrLoadError]
}

// Load compiles a book from two CSV tables. importance lists each Field once, most important first.
// It may leave out a route's fields that no entry names.
func Load(importance []Field, airportsCSV, entriesCSV []byte) (*Book, error) {
	memory := newArena[C.connections_BookOrLoadError]()
	order := C.connections_FieldSlice{
		data: (*C.connections_Field)(unsafe.SliceData(importance)),
		size: C.size_t(len(importance)),
	}
	err := attempt(func() C.connections_TryStatus {
		return C.connections_try_Book_load(&memory.heap, order, toBytes(airportsCSV), toBytes(entriesCSV), &memory.result)
	})
	if err == nil && memory.result.kind != C.connections_BookOrLoadError_ok {
		err = loadError(&memory.heap, (*C.connections_LoadError)(unsafe.Pointer(&memory.result.anon0)))
	}
	if err != nil {
		memory.free()
		return nil, err
	}
	return &Book{memory: memory}, nil
}

// toBytes has to be in the file that calls Book_load, or cgo finds two definitions of its type.
func toBytes(file []byte) C.connections_Bytes {
	return C.connections_Bytes{data: (*C.uint8_t)(unsafe.SliceData(file)), size: C.size_t(len(file))}
}

// Close waits for the calls that are running, and frees the book. Later calls give ErrClosed.
func (b *Book) Close() {
	b.mutex.Lock()
	defer b.mutex.Unlock()
	if b.memory != nil {
		b.memory.free()
		b.memory = nil
	}
}

// Requirement returns the time that a connection needs, or its bounds if details are missing.
// It also says whether the connection is forbidden, or may be.
func (b *Book) Requirement(connection Connection) (Requirement, error) {
	decision, err := b.Check(connection, 0)
	return decision.Requirement, err
}

// Check says whether a layover is long enough, for every choice of the connection's missing details.
func (b *Book) Check(connection Connection, layover time.Duration) (Decision, error) {
	b.mutex.RLock()
	defer b.mutex.RUnlock()
	if b.memory == nil {
		return Decision{}, ErrClosed
	}

	// Each call has its own heap, so one that stops can't take the book with it.
	call := newArena[C.connections_DecisionOrLookupError]()
	defer call.free()
	var pinner runtime.Pinner
	defer pinner.Unpin()

	book := (*C.connections_Book)(unsafe.Pointer(&b.memory.result.anon0))
	question := toQuestion(&pinner, connection)
	err := attempt(func() C.connections_TryStatus {
		return C.connections_try_Book_ask(&call.heap, book, &question, toDuration(layover), &call.result)
	})
	if err != nil {
		return Decision{}, err
	}

	answer := unsafe.Pointer(&call.result.anon0)
	if call.result.kind != C.connections_DecisionOrLookupError_ok {
		return Decision{}, lookupError(&call.heap, (*C.connections_LookupError)(answer))
	}
	return fromDecision((*C.connections_Decision)(answer)), nil
}

// toCode lends a string to the library, which reads it in place because its capacity is 0.
func toCode(pinner *runtime.Pinner, s string) C.connections_U8ListOrNone {
	if s == "" {
		return C.connections_U8ListOrNone{}
	}
	data := unsafe.StringData(s)
	pinner.Pin(data)
	return C.connections_U8ListOrNone{
		is_some: true,
		value:   C.connections_U8List{data: (*C.uint8_t)(data), size: C.size_t(len(s))},
	}
}

func toFlight(pinner *runtime.Pinner, flight Flight) C.connections_RawFlight {
	return C.connections_RawFlight{
		carrier:  toCode(pinner, flight.Carrier),
		number:   C.connections_IntOrNone{is_some: flight.Number != 0, value: C.int64_t(flight.Number)},
		terminal: toCode(pinner, flight.Terminal),
	}
}

// toQuestion and its helpers have to be in the file that calls Book_ask, for the same reason as toBytes.
func toQuestion(pinner *runtime.Pinner, connection Connection) C.connections_Question {
	date := connection.Date
	return C.connections_Question{
		airport:  toCode(pinner, connection.Airport).value,
		inbound:  toFlight(pinner, connection.Inbound),
		outbound: toFlight(pinner, connection.Outbound),
		date: C.connections_RawDateOrNone{
			is_some: date != Date{},
			value:   C.connections_RawDate{year: C.int64_t(date.Year), month: C.int64_t(date.Month), day: C.int64_t(date.Day)},
		},
		origin:      toCode(pinner, connection.Origin),
		destination: toCode(pinner, connection.Destination),
	}
}

// An arena holds a call's result, and the heap that owns all that the result points to. It's in C's
// memory, because the library keeps pointers to the heap.
type arena[Result any] struct {
	heap   C.connections_Heap
	result Result
}

func newArena[Result any]() *arena[Result] {
	// cgo's malloc never returns nil.
	a := (*arena[Result])(C.malloc(C.size_t(unsafe.Sizeof(arena[Result]{}))))
	clear(unsafe.Slice((*byte)(unsafe.Pointer(a)), unsafe.Sizeof(*a)))
	return a
}

func (a *arena[Result]) free() {
	C.connections_free_heap(&a.heap)
	C.free(unsafe.Pointer(a))
}

// attempt stays on one thread, since that's where the library leaves its reason for stopping.
func attempt(call func() C.connections_TryStatus) error {
	runtime.LockOSThread()
	defer runtime.UnlockOSThread()
	if call() != C.connections_RETURNED {
		return fmt.Errorf("%w: %s", ErrStopped, C.GoString(C.connections_stopped()))
	}
	return nil
}

func loadError(heap *C.connections_Heap, failure *C.connections_LoadError) error {
	kind := ErrBadData
	if failure.kind == C.connections_LoadError_tie {
		kind = ErrConflictingTie
	}
	return explain(kind, func(message *C.connections_Text) C.connections_TryStatus {
		return C.connections_try_LoadError_message(heap, failure, message)
	})
}

var lookupErrors = [...]error{
	C.connections_LookupError_malformed:        ErrMalformed,
	C.connections_LookupError_unknown_airport:  ErrUnknownAirport,
	C.connections_LookupError_no_connections:   ErrBadRoute,
	C.connections_LookupError_unknown_terminal: ErrUnknownTerminal,
	C.connections_LookupError_unknown_end:      ErrUnknownAirport,
	C.connections_LookupError_same_airport:     ErrBadRoute,
}

func lookupError(heap *C.connections_Heap, failure *C.connections_LookupError) error {
	return explain(lookupErrors[failure.kind], func(message *C.connections_Text) C.connections_TryStatus {
		return C.connections_try_LookupError_message(heap, failure, message)
	})
}

func explain(kind error, write func(*C.connections_Text) C.connections_TryStatus) error {
	var message C.connections_Text
	if err := attempt(func() C.connections_TryStatus { return write(&message) }); err != nil {
		return err
	}
	return fmt.Errorf("%w: %s", kind, fromText(message))
}
