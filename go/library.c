#include "lib/parking_rt.c"
#include "lib/parking_try.c"
