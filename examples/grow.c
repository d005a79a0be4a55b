// An array that doubles whenever it's full.
#include <stdio.h>
#include <stdlib.h>

int main(void) {
  size_t room = 2;
  int *items = malloc(room * sizeof(int));
  if (!items) exit(EXIT_FAILURE);
  for (size_t n = 0; n < 5; n++) {
    if (n == room) {
      room *= 2;
      int *bigger = realloc(items, room * sizeof(int));
      if (!bigger) exit(EXIT_FAILURE);
      items = bigger;
    }
    items[n] = n * 10 + 10;
  }
  printf("There's room for %zu.\n", room);
  free(items);
  return EXIT_SUCCESS;
}
