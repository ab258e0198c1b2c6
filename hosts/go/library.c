// cgo compiles only the C files that are in the package's own folder.
#include "lib/connections_rt.c"
#include "lib/connections_try.c"
