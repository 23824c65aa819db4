#include "lib/drift_rt.c"
#include "lib/drift_try.c"
