#include "native/apparatus_rt.c"
#include "native/apparatus_try.c"
