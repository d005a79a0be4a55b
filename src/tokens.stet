// Splits an example into tokens. It also does the little preprocessing that small examples need.
import scan { Scanner }

pub type Kind = word | symbol | number(Int) | string(List<u8>) | end

// `text` is how the token is spelled, and `start` is its offset in the source.
pub data Token { kind: Kind, text: Text, start: Size }

// A file as text. Bytes that aren't UTF-8 have become U+FFFD, and `damage` has the offset in the
// text of each run of them, since the file may have a U+FFFD of its own.
pub data Source { text: Text = "", damage: Set<Size> = Set() }

const word_bytes = ascii_set_where(c => c is 'a'..='z' | 'A'..='Z' | '0'..='9' | '_')
const blanks = ascii_set(" \t")

// Longer symbols come before those that they start with.
const symbols = "<<= >>= -> ++ -- << >> <= >= == != && || += -= *= /= %= &= |= ^="
const single_symbols = ascii_set(`+-*/%&|^~!<>=?:;,.()[]{}`)

pub fn decode(file: [u8]) -> Source {
  var source = Source {}, at = 0
  while at < file.size {
    if file.decode_char(at) is some((letter, size)) {
      source.text.push_char(letter)
      at += size
      continue
    }

    start = at
    while at < file.size and file.decode_char(at) is none { at += 1 }
    source.damage.add(source.text.size)
    source.text.add(file[start..at].utf8_lossy())
  }

  source
}

// The last token is always `:end`.
pub fn split(source: Source) -> List<Token> {
  var input = scan.new(source.text, scan.Comments { line: "//", open: "/*", close: "*/" })
  var tokens = List<Token>(), constants = Map<Text, Int>()
  _ = input.eat("\u{feff}")
  while input.skip_to_token() is some(first) {
    start = input.offset()
    if input.eat("#") {
      read_directive(edit input, edit constants)
      continue
    }

    var kind = read_token(edit input, first, source.damage)
    text = input.text_since(start)
    if constants.get(text) is some(value) { kind = :number(value) }
    tokens.push(Token { kind, text, start })
  }

  tokens.push(Token { kind: :end, text: "", start: source.text.size })
  tokens
}

fn read_token(edit input: Scanner, first: u8, damage: Set<Size>) -> Kind {
  if first.is_digit() { return :number(read_number(edit input)) }
  if not input.eat_while(word_bytes).is_empty() { return :word }
  if first == '"' { return :string(read_quoted(edit input, "\"", damage)) }
  if first == '\'' {
    start = input.offset()
    [byte] =
      read_quoted(edit input, "'", damage) else fail input.error_at(start, "expected one character")
    return :number(Int(i8.wrap(byte)))
  }

  if input.rest.starts_with("/*") { fail input.error("this comment is never closed") }
  for symbol in symbols.words() {
    if input.eat(symbol) { return :symbol }
  }

  if not single_symbols.has(first) { fail input.error("this character can't be used here") }
  _ = input.next()
  :symbol
}

fn read_number(edit input: Scanner) -> Int {
  start = input.offset()
  digits = input.eat_while(word_bytes).lower_ascii()
  number = if digits.strip_prefix("0x") is some(hex) {
    hex.parse_digits(16)
  } else {
    digits.parse_digits(if digits.starts_with("0") { 8 } else { 10 })
  }

  if number is some(value) and i32.of(value) is not none and not input.rest.starts_with(".") {
    return value
  }

  fail input.error_at(start, "expected a whole number that fits in an int")
}

table unescape(letter: Char) -> u8? {
  'n'  => '\n'
  't'  => '\t'
  'r'  => '\r'
  '0'  => 0
  '\\' => '\\'
  '\'' => '\''
  '"'  => '"'
  else => none
}

fn read_quoted(edit input: Scanner, quote: Str, damage: Set<Size>) -> List<u8> {
  start = input.offset()
  _ = input.eat(quote)
  var bytes = List<u8>()
  while not input.eat(quote) {
    at = input.offset()
    match next_letter(edit input, damage) {
      none | some('\n') => fail input.error_at(start, "this quote is never closed")
      some('\\') => {
        byte = unescape(next_letter(edit input, damage) else ' ')
          else fail input.error_at(at, "unknown escape")

        // In C, the digits after \0 would be a part of it.
        if byte == 0 and input.peek() is some('0'..='7') {
          fail input.error_at(at, "unknown escape")
        }

        bytes.push(byte)
      }
      some(_) => bytes.extend(input.text_since(at))
    }
  }

  bytes
}

fn next_letter(edit input: Scanner, damage: Set<Size>) -> Char? {
  if damage.has(input.offset()) {
    fail input.error("this character isn't UTF-8, so save the file as UTF-8")
  }

  input.next()
}

// An #include is skipped, since the few library functions are built in.
fn read_directive(edit input: Scanner, edit constants: Map<Text, Int>) {
  start = input.offset() - 1
  input.skip_while(blanks)
  directive = input.eat_while(word_bytes)
  if directive == "include" {
    _ = input.eat_until('\n')
    return
  }

  refusal = "only #include and #define NAME NUMBER are understood"
  input.skip_while(blanks)
  name = input.eat_while(word_bytes)
  input.skip_while(blanks)
  sign = if input.eat("-") { -1 } else { 1 }
  if directive != "define" or name.is_empty() or name[0].is_digit() {
    fail input.error_at(start, refusal)
  }

  if input.peek() is not some('0'..='9') { fail input.error_at(start, refusal) }
  constants[name] = sign * read_number(edit input)
  input.skip_while(blanks)
  is_whole = input.is_at_end() or ["\n", "\r", "//", "/*"].any(end => input.rest.starts_with(end))
  if not is_whole { fail input.error_at(start, refusal) }
}
