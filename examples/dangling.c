// A pointer dangles even when its address belongs to a new block.
#include <stdlib.h>

int main(void) {
  int *old = malloc(sizeof(int));
  free(old);
  int *new = malloc(sizeof(int));
  *new = 7;
  return *old;
}
