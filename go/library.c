#include "lib/parking_rt.c"
#include "lib/parking_try.c"

// Reads a flag that a goroutine may be setting.
bool parking_go_is_set(void *flag) { return __atomic_load_n((int32_t *)flag, __ATOMIC_RELAXED); }
