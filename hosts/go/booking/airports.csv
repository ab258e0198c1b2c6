airport,terminals,note
ZZA,1 2 3,Aldermoor International. Terminal 3 is a bus ride away.
ZZB,N S,Brightwater
