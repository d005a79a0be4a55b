fn spellings(source: Str) -> Text { split(decode(source)).map(token => token.text).join(" ") }

fn first_kind(source: Str) -> Kind { split(decode(source))[0].kind }

fn refusal(source: Str) -> Text {
  _ = split(decode(source)) catch e { return "{e.line}:{e.column}: {e.message}" }
  "accepted"
}

expect spellings("p->n++<<=1; // no\n/* nor\nthis */ x") == "p -> n ++ <<= 1 ; x "
expect spellings("#include <stdlib.h>\nint") == "int "

expect first_kind("0x1F") == :number(31)
expect first_kind("017") == :number(15)
expect first_kind("2147483647") == :number(2147483647)
expect first_kind(`'\n'`) == :number(10)
expect first_kind(`"a\"\0"`) == :string(['a', '"', 0])
expect first_kind("#define LOW -3 // why\nLOW") == :number(-3)

expect refusal("2147483648") == "1:1: expected a whole number that fits in an int"
expect refusal("x = 1.5") == "1:5: expected a whole number that fits in an int"
expect refusal("\n \"open\n\"") == "2:2: this quote is never closed"
expect refusal("'ab'") == "1:1: expected one character"
expect refusal(`"\012"`) == "1:2: unknown escape"
expect refusal("a /* b") == "1:3: this comment is never closed"
expect refusal("a @") == "1:3: this character can't be used here"
expect refusal("#define N 1 + 2") == "1:1: only #include and #define NAME NUMBER are understood"

test "any text is split or refused" (source: Text) { _ = refusal(source) }

test "a file is damaged exactly if it isn't UTF-8" (file: List<u8>) {
  source = decode(file)
  expect source.text == file.utf8_lossy()
  expect source.damage.is_empty() == (file.utf8() is not none)
}
