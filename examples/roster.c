// A doubly linked list with a header, whose nodes own strings.
#include <stdio.h>
#include <stdlib.h>

struct Pupil {
  char *name;
  struct Pupil *prev, *next;
};

struct Roster {
  struct Pupil *first, *last;
};

char *copy(const char *text) {
  int size = 0;
  while (text[size++]) {}
  char *result = malloc(size);
  while (size--) result[size] = text[size];
  return result;
}

void enrol(struct Roster *roster, const char *name) {
  struct Pupil *pupil = calloc(1, sizeof *pupil);
  pupil->name = copy(name);
  pupil->prev = roster->last;
  if (roster->last) roster->last->next = pupil;
  else roster->first = pupil;
  roster->last = pupil;
}

int main(void) {
  struct Roster *roster = calloc(1, sizeof *roster);
  enrol(roster, "Al");
  enrol(roster, "Bo");
  enrol(roster, "Cy");
  for (struct Pupil *p = roster->first; p; p = p->next)
    printf("%s\n", p->name);
  return 0;
}
