package connections

// Small books that several files share, each with a question to start from.

import (
	"slices"
	"time"
)

// everyField has an entry for each required field, so one that's carried to the wrong place changes an answer.
var everyField = source{
	order,
	"airport,terminals\nZZA,1 2\nZZB,1\n",
	`id,airport,minutes,inbound_carrier,outbound_carrier,inbound_terminal,outbound_terminal,inbound_flight,outbound_flight,first_date,last_date
default,ZZA,60,,,,,,,,
in-carrier,ZZA,41,QX,,,,,,,
out-carrier,ZZA,42,,QX,,,,,,
in-terminal,ZZA,93,,,2,,,,,
out-terminal,ZZA,94,,,,2,,,,
in-flight,ZZA,25,,,,,7,,,
out-flight,ZZA,26,,,,,,7,,
date,ZZA,77,,,,,,,2027-03-04,2027-03-04
instant,ZZB,0,,,,,,,,
`,
}

var plain = Connection{
	Airport: "ZZA", Inbound: Flight{"ZB", 1, "1"}, Outbound: Flight{"ZB", 2, "1"}, Date: Date{2027, time.April, 3},
}

const routeHeader = "id,airport,minutes,cancels,origin,origin_country,destination_country,inbound_status,outbound_status,outbound_terminal\n"

// routed has a time for each pair of statuses, one for a country and one for an origin.
var routed = source{
	slices.Concat(routeFields, order),
	"airport,country,terminals\nZZA,XA,1 2 3\nZZB,XA,\nZZP,XB,\nZZQ,XB,\nZZR,XC,\n",
	routeHeader + `base,ZZA,200,,,,,,,
dd,ZZA,40,,,,,domestic,domestic,
di,ZZA,60,,,,,domestic,international,
id,ZZA,90,,,,,international,domestic,
ii,ZZA,75,,,,,international,international,
from-xb,ZZA,120,,,XB,,,,
precleared,ZZA,45,,ZZP,,,,,
`,
}

func viaZZA(origin, destination string) Connection {
	return Connection{Airport: "ZZA", Origin: origin, Destination: destination}
}

// withNever forbids a pair of carriers, except on some flights, and international arrivals at terminal 2.
var withNever = source{
	[]Field{
		InboundFlight, OutboundFlight, InboundCarrier, OutboundCarrier, InboundTerminal, OutboundTerminal,
		InboundStatus, ArrivalDate,
	},
	"airport,country,terminals\nZZA,XA,1 2 3\nZZB,XA,\nZZP,XB,\n",
	`id,airport,minutes,cancels,inbound_carrier,outbound_carrier,inbound_flight,inbound_terminal,outbound_terminal,inbound_status,first_date
base,ZZA,60,,,,,,,,
bus-to-3,ZZA,90,,,,,,3,,
no-bags,ZZA,never,,QX,ZB,,,,,
escorted,ZZA,45,,QX,ZB,100-199,,,,
no-passports,ZZA,never,,,,,2,,international,
`,
}

var qxToZB = Connection{
	Airport: "ZZA", Inbound: Flight{"QX", 500, "1"}, Outbound: Flight{"ZB", 600, "1"},
	Date: Date{2027, time.June, 30}, Origin: "ZZB", Destination: "ZZB",
}

const zzaAlone = "airport,terminals\nZZA,1 2 3\n"

// closedBetween forbids leaving from terminal 3 between two dates, either of which may be empty.
func closedBetween(first, last string) source {
	return source{order, zzaAlone, "id,airport,minutes,outbound_terminal,first_date,last_date\nbase,ZZA,60,,,\n" +
		"closed,ZZA,never,3," + first + "," + last + "\n"}
}

var qxToTerminal3 = Connection{
	Airport: "ZZA", Inbound: Flight{"QX", 500, "1"}, Outbound: Flight{"ZB", 600, "3"}, Date: Date{2027, time.July, 1},
}

// atZZA makes a book of these entries, in which ZZQ's country is XB misspelled.
func atZZA(entries string) source {
	return source{
		slices.Concat(order, []Field{OriginCountry}),
		"airport,country,terminals\nZZA,XA,1 2 3\nZZB,XA,\nZZP,XB,\nZZQ,BX,\n",
		entries,
	}
}

// closingInJuly forbids leaving from terminal 3, from the day after onJune30.
var closingInJuly = atZZA(`id,airport,minutes,cancels,outbound_terminal,first_date
base,ZZA,60,,,
closed,ZZA,never,,3,2027-07-01
`)

var onJune30 = Connection{
	Airport: "ZZA", Inbound: Flight{"QX", 500, "1"}, Outbound: Flight{"ZB", 600, "3"},
	Date: Date{2027, time.June, 30}, Origin: "ZZB", Destination: "ZZB",
}
