// These tests run the real main on a simulated machine.
import server/scenarios { CommandResult, run_command, start_command, write_file }
import ./test_helpers/picture_reader

const tiny = "int main() \{\n  int *p = malloc(4);\n  *p = 7;\n}\n"

fn with_tool(scene: fn()) {
  scenarios.run(main, autostart: false, files: [("tiny.c", tiny)], scene)
}

test "an example comes from a file or from standard input" with scenarios {
  with_tool(() => {
    from_file = run_command("tiny.c")
    expect from_file.exit_code == 0 and from_file.stdout.contains("Step 3, line 3: *p = 7;")
    expect run_command("", input: tiny) == from_file
  })
}

test "each way of stopping has its exit code" with scenarios {
  with_tool(() => {
    expect run_command("x")
      == CommandResult { exit_code: 2, stderr: "memdraw: \"x\": no such file or folder\n" }
    expect run_command("", input: "int main() \{\n  x = 1;\n}") == CommandResult {
      exit_code: 2,
      stderr: "memdraw: line 2, column 3: `x` hasn't been declared\n",
    }

    expect run_command("tiny.c --width 3").exit_code == 2
    expect run_command("tiny.c --max-steps 4").exit_code == 0

    faulty = run_command("", input: `int main() { return 1 / 0; }`)
    expect faulty.exit_code == 1
    expect faulty.stderr == "memdraw: line 1: the program stops: it divides by zero\n"

    exited = run_command("", input: `int main() { exit(EXIT_FAILURE); }`)
    expect exited.exit_code == 0 and exited.stderr == ""

    asserted = run_command("", input: `int main() { assert(1 > 2); }`)
    expect asserted.exit_code == 1
    expect asserted.stderr == "memdraw: line 1: the program stops: its assertion is false\n"

    endless = run_command("--max-steps 3", input: `int main() { for (;;); }`)
    expect endless.exit_code == 1 and endless.stdout.count("Step ") == 3
    expect endless.stderr == "memdraw: stopped after 3 steps; --max-steps allows more\n"
  })
}

test "a string that's saved as Latin-1 is refused, from a file or from standard input"
    with scenarios {
  with_tool(() => {
    source =
      concat([`int main(void) { char *s = malloc(5); strcpy(s, "Jos`, [0xe9], `"); free(s); }`])
    refused = CommandResult {
      exit_code: 2,
      stderr: "memdraw: line 1, column 53: this character isn't UTF-8, so save the file as UTF-8\n",
    }

    write_file("name.c", source)
    expect run_command("name.c") == refused
    expect run_command("", input: source) == refused
  })
}

// Whole characters, parts of them, and bytes that are never UTF-8.
table Piece   | bytes: List<u8> {
  plain       | ['a']
  accent      | [0xc3, 0xa9]
  replacement | [0xef, 0xbf, 0xbd]
  emoji       | [0xf0, 0x9f, 0x98, 0x80]
  latin1      | [0xe9]
  start       | [0xef, 0xbf]
  rest        | [0xbd]
  surrogate   | [0xed, 0xa0, 0x80]
  overlong    | [0xc0, 0xaf]
}

const utf8_refusal = ": this character isn't UTF-8, so save the file as UTF-8\n"

test "a string holds just the bytes in the file and a 0, or is refused, whatever the comments hold" (
  in_string: [Piece; 2],
  in_comment: [Piece; 3],
) with scenarios {
  (string, comment) =
    (in_string.flat_map(piece => piece.bytes), in_comment.flat_map(piece => piece.bytes))
  with_tool(() => {
    for start in ["char s[] = ", "char *s = "] {
      source = concat([
        "//",
        comment,
        "\n/*",
        comment,
        "*/{start}\"",
        string,
        "\";//",
        comment,
        "\nint main() \{}",
      ])
      run = run_command("--to 1", input: source)
      if string.utf8() is none {
        expect run.exit_code == 2 and run.stdout == ""
        expect run.stderr.starts_with("memdraw: line 2,") and run.stderr.ends_with(utf8_refusal)
        continue
      }

      boxes = picture_reader.read_page(run.stdout) else panic("the first step has a picture")
      items = boxes[0].rows.filter(row => row.label != "s")
      expect items.map(row => row.value.cut(' ').0.to_int())
        == (string + [0]).map(byte => some(Int(i8.wrap(byte))))
    }
  })
}

test "other constants that aren't UTF-8 are refused for the same reason" with scenarios {
  (before, after) = each(("'", "'"), ("'\\", "'"), ("\"\\", "\""), ("printf(\"", "\")"))
  with_tool(() => {
    run = run_command("", input: concat(["int main() \{\n\n{before}", [0xe9], "{after}; }"]))
    expect run.exit_code == 2 and run.stdout == ""
    expect run.stderr.starts_with("memdraw: line 3,") and run.stderr.ends_with(utf8_refusal)
  })
}

test "chosen steps look just as they do in the whole run" with scenarios {
  with_tool(() => {
    (introduction, some(all)) =
      copy run_command("tiny.c").stdout.cut_text("Step 1,") else panic("there's a step 1")
    third = (all.cut_text("Step 3,").1 else "").cut_text("Step 4,").0
    expect run_command("tiny.c --from 3 --to 3")
      == CommandResult { stdout: "{introduction}Step 3,{third}" }
    expect run_command("tiny.c --from 3 --to 2").exit_code == 2

    late = run_command("tiny.c --from 5")
    expect late.exit_code == 2
      and late.stderr == "memdraw: there's no step 5: the program ends at step 4\n"
  })
}

test "--pause shows each page on a clear screen" with scenarios {
  with_tool(() => {
    paused = run_command("tiny.c --pause", input: "\n\n\n\n\n")
    expect paused.exit_code == 0 and paused.stdout.count(clear_screen) == 5
    expect run_command("--pause", input: tiny).exit_code == 2
  })
}

test "--fold draws an array's repeated items as one row" with scenarios {
  with_tool(() => {
    source = `int main() { int a[9]; }`
    expect run_command("--fold", input: source).stdout.contains("│*a[0..8]    ? │")
    expect run_command("", input: source).stdout.contains("│*a[8]       ? │")
    expect run_command("--help").stdout.contains("--fold")
  })
}

test "a reader that goes away ends the tool with 141" with scenarios {
  with_tool(() => {
    process = start_command("tiny.c")
    process.close_output()
    expect process.wait_for_exit(1m) == 141
  })
}
