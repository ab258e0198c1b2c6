package main

import (
	"strings"
	"testing"
)

const want = `ARRIVES  FROM          TO            LAYOVER  VERDICT    NEEDS
Jun 30   ZZB QX101 T1  ZZC QX202 T2  35       approved   35 (qx-express)
Jul 1    ZZB QX103 T1  ZZC QX204 T2  35       too short  60 (zza-default)
Jun 30   ZZQ QX810 T1  ZZC QX206 T2  70       too short  100 (passports)
Jun 30   ZZP QX820 T1  ZZC QX206 T2  70       approved   35 (qx-express)
Jun 30   ??? QX830 T1  ZZC QX206 T2  70       depends    35 (qx-express) to 100 (passports)
Jun 30   ZZB ZB310 T1  ZZC QX206 T?  70       depends    60 (zza-default) to 90 (bus-to-3)
Jun 30   ZZB ZB310 T1  ZZC QX208 T?  90       approved   60 (zza-default) to 90 (bus-to-3)
Jun 30   ZZQ QX812 T2  ZZC QX210 T2  1020     forbidden  never (no-passports)
Jun 30   ZZQ QX814 T?  ZZC QX210 T2  1020     depends    100 (passports), or never (no-passports)
`

func TestEachItineraryGetsItsVerdict(t *testing.T) {
	var out strings.Builder
	if err := run(&out); err != nil {
		t.Fatal(err)
	}
	if out.String() != want {
		t.Errorf("got\n%s\nwant\n%s", out.String(), want)
	}
}
