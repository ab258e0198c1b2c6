package connections

// #include <connections.h>
import "C"

import (
	"runtime"
	"time"
	"unsafe"
)

// toText lends a string to the library, which reads it in place because its capacity is 0.
func toText(pinner *runtime.Pinner, s string) C.connections_Text {
	if s == "" {
		return C.connections_Text{}
	}
	data := unsafe.StringData(s)
	pinner.Pin(data)
	return C.connections_Text{data: (*C.char)(unsafe.Pointer(data)), size: C.size_t(len(s))}
}

func toFlight(pinner *runtime.Pinner, flight Flight) C.connections_Flight {
	return C.connections_Flight{
		carrier:  C.connections_TextOrNone{is_some: flight.Carrier != "", value: toText(pinner, flight.Carrier)},
		number:   C.connections_IntOrNone{is_some: flight.Number != 0, value: C.int64_t(flight.Number)},
		terminal: C.connections_TextOrNone{is_some: flight.Terminal != "", value: toText(pinner, flight.Terminal)},
	}
}

func toConnection(pinner *runtime.Pinner, connection Connection) C.connections_Connection {
	date := connection.Date
	return C.connections_Connection{
		airport:  toText(pinner, connection.Airport),
		inbound:  toFlight(pinner, connection.Inbound),
		outbound: toFlight(pinner, connection.Outbound),
		date: C.connections_DateOrNone{
			is_some: date != Date{},
			value:   C.connections_Date{year: C.int64_t(date.Year), month: C.int64_t(date.Month), day: C.int64_t(date.Day)},
		},
	}
}

// toDuration rounds down, and not toward zero, so that it never adds time to a layover.
func toDuration(d time.Duration) C.connections_Duration {
	micros := d.Microseconds()
	if d%time.Microsecond < 0 {
		micros--
	}
	return C.connections_Duration(micros)
}

func fromText(text C.connections_Text) string {
	return string(unsafe.Slice((*byte)(unsafe.Pointer(text.data)), text.size))
}

func fromRuling(ruling *C.connections_Ruling) Ruling {
	return Ruling{Entry: fromText(ruling.entry), Minutes: int64(ruling.minutes)}
}

func fromDecision(decision *C.connections_Decision) Decision {
	rulings := unsafe.Pointer(&decision.requirement.anon0)
	if decision.requirement.kind == C.connections_Requirement_exact {
		only := fromRuling((*C.connections_Ruling)(rulings))
		return Decision{Verdict(decision.verdict), Requirement{Shortest: only, Longest: only, Exact: true}}
	}
	pair := (*[2]C.connections_Ruling)(rulings)
	return Decision{Verdict(decision.verdict), Requirement{Shortest: fromRuling(&pair[0]), Longest: fromRuling(&pair[1])}}
}
