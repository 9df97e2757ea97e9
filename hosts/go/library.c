// cgo compiles only the C files in this folder.
#include "lib/dispatcher_rt.c"
#include "lib/dispatcher_try.c"
