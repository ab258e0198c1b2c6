package main

import (
	"strings"
	"testing"
)

const want = `ARRIVES  FROM      TO        LAYOVER  VERDICT    NEEDS
Jun 30   QX101 T1  QX202 T2  35       approved   35 (qx-express)
Jul 1    QX103 T1  QX204 T2  35       too short  60 (zza-default)
Jun 30   QX810 T1  QX206 T2  70       too short  75 (qx-long-haul)
Jun 30   ZB310 T1  QX206 T?  70       depends    60 (zza-default) to 90 (bus-to-3)
Jun 30   ZB310 T1  QX208 T?  90       approved   60 (zza-default) to 90 (bus-to-3)
`

func TestEachItineraryGetsItsVerdict(t *testing.T) {
	var out strings.Builder
	if err := run(&out); err != nil {
		t.Fatal(err)
	}
	if out.String() != want {
		t.Errorf("got\n%s\nwant\n%s", out.String(), want)
	}
}
