// An array of structs whose names leave most of their buffers unused. Try it with --fold.

typedef struct {
  char name[32];
  int grade;
} Pupil;

Pupil pupils[3] = {{"Al", 90}, {"Bo", 75}};

int main(void) {
  Pupil *last = &pupils[2];
  last->grade = 85;
  return 0;
}
