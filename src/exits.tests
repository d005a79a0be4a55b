// Checks `exit` and `assert`.
import ./test_helpers/runner

test "an assertion that holds has no note, and an exit leaves the frames" {
  source = """
    void check(int *p) \{
      assert(p);
      exit(EXIT_FAILURE);
    }
    int main(void) \{
      int *p = calloc(1, sizeof(int));
      check(p);
      free(p);
    }
    """
  expect runner.shown(source, from: 4) == """
    Step 4, line 2: assert(p);

    STACK                 HEAP
    ┌ main ────────┐
    │ p     0x1000 ●────┐
    └────── 0xfff4 ┘    │
    ┌ check ───────┐    ├►┌ #1 int ──────┐
    │ p     0x1000 ●────┘ │            0 │
    └────── 0xffe8 ┘      └────── 0x1000 ┘

      Nothing changes.

    Step 5, line 3: exit(EXIT_FAILURE);
      The program exits with 1.
    """
}

test "exit ends the run at once, with its own number, and loses no block" {
  status = each(0, 1, -1, 300)
  source = """
    int quit(int n) \{ exit(n), printf("late"); }
    int add(void *pending, int n) \{ return n; }
    int main() \{ int *p = malloc(4); for (;;) add(malloc(4), quit({status})); }
    """
  shown = runner.shown(source)
  expect shown.ends_with("printf(\"late\");\n  The program exits with {status}.")
  expect not shown.contains("Lost") and runner.fault(source) is none
}

test "what a statement does before its exit is shown" {
  shown = runner.shown(`int main() { int *p = malloc(4); p = NULL, exit(EXIT_SUCCESS); }`, from: 3)
  expect shown.contains("│*p       NULL │") and shown.contains("└ LOST")
  expect shown.contains("The program exits with 0.")
}

test "a global's initializer can exit before main is called" {
  shown = runner.shown(`int n = (exit(2), 0); int main() {}`)
  expect shown.ends_with("The program exits with 2.") and shown.count("Step ") == 1
}

test "assert tests as if does" {
  condition = each("0", "256", "NULL", "&n", "freed", "!freed", "n", "c = d", `freed && "why"`)
  start = "int main() \{ int n, *freed = malloc(4); char c, d; free(freed);"
  by_if = runner.fault("{start} if ({condition}); else 1 / 0; }")
  expect runner.fault("{start} assert({condition}); }")
    == by_if.map(reason => reason.replace("it divides by zero", "its assertion is false"))
}
