#include "lib/yogurtshelf_rt.c"
#include "lib/yogurtshelf_try.c"
