airport,country,terminals,note
ZZA,XA,1 2 3,Aldermoor International. Terminal 3 is a bus ride away.
ZZB,XA,N S,Brightwater
ZZC,XA,,Coldharbor
ZZP,XB,,Port Sorrel
ZZQ,XB,,Quillhaven
