package connections

// #include <connections.h>
import "C"

import (
	"time"
	"unsafe"
)

// toDuration rounds down, and not toward zero, so that it never adds time to a layover.
func toDuration(d time.Duration) C.connections_Duration {
	micros := d.Microseconds()
	if d%time.Microsecond < 0 {
		micros--
	}
	return C.connections_Duration(micros)
}

func fromText(text C.connections_Text) string {
	return string(unsafe.Slice((*byte)(unsafe.Pointer(text.data)), text.size))
}

func fromRuling(ruling *C.connections_Ruling) Ruling {
	return Ruling{Entry: fromText(ruling.entry), Minutes: int64(ruling.minutes)}
}

func fromDecision(decision *C.connections_Decision) Decision {
	return Decision{Verdict(decision.verdict), fromRequirement(&decision.requirement)}
}

// cgo shows a union as bytes, so each case's fields are laid out here as they are in the header.
func fromRequirement(requirement *C.connections_Requirement) Requirement {
	fields := unsafe.Pointer(&requirement.anon0)
	switch requirement.kind {
	case C.connections_Requirement_exact:
		only := fromRuling((*C.connections_Ruling)(fields))
		return Requirement{Shortest: only, Longest: only, Exact: true}
	case C.connections_Requirement_between:
		pair := (*[2]C.connections_Ruling)(fields)
		return Requirement{Shortest: fromRuling(&pair[0]), Longest: fromRuling(&pair[1])}
	case C.connections_Requirement_partly_forbidden:
		partly := (*struct {
			shortest, longest C.connections_Ruling
			entry             C.connections_Text
		})(fields)
		return Requirement{
			Shortest: fromRuling(&partly.shortest), Longest: fromRuling(&partly.longest), ForbiddenBy: fromText(partly.entry),
		}
	default:
		forbidden := (*struct {
			entry   C.connections_Text
			isExact C.bool
		})(fields)
		return Requirement{Exact: bool(forbidden.isExact), Forbidden: true, ForbiddenBy: fromText(forbidden.entry)}
	}
}
