package connections

// #include <connections.h>
import "C"

import (
	"time"
	"unsafe"
)

// toDuration rounds down, and not toward zero, so that it never adds time to a layover.
func toDuration(d time.Duration) C.connections_Duration {
	micros := d.Microseconds()
	if d%time.Microsecond < 0 {
		micros--
	}
	return C.connections_Duration(micros)
}

func fromText(text C.connections_Text) string {
	return string(unsafe.Slice((*byte)(unsafe.Pointer(text.data)), text.size))
}

func fromRuling(ruling *C.connections_Ruling) Ruling {
	return Ruling{Entry: fromText(ruling.entry), Minutes: int64(ruling.minutes)}
}

func fromDecision(decision *C.connections_Decision) Decision {
	rulings := unsafe.Pointer(&decision.requirement.anon0)
	if decision.requirement.kind == C.connections_Requirement_exact {
		only := fromRuling((*C.connections_Ruling)(rulings))
		return Decision{Verdict(decision.verdict), Requirement{Shortest: only, Longest: only, Exact: true}}
	}
	pair := (*[2]C.connections_Ruling)(rulings)
	return Decision{Verdict(decision.verdict), Requirement{Shortest: fromRuling(&pair[0]), Longest: fromRuling(&pair[1])}}
}
