// Has cgo compile the C files that come with the built library.
#include "lib/trays_rt.c"
#include "lib/trays_try.c"
