// Splits a layout's text into tokens, and gives the parser a cursor over them.
import scan
import ./line_breaks

// A reason to reject a layout.
pub data Problem { line: Int, message: Text }

pub type Kind = word | number | quoted | symbol | line_end | file_end | mistake

// The text of a quoted token leaves out the quotes, and that of a mistake says what's wrong.
pub data Token { kind: Kind, text: Text, line: Int }

pub type Tokens { tokens: List<Token>, position: Size = 0 } where position < tokens.size

// An expression stays on one line, so this keeps the functions that walk it within the stack.
const max_tokens_per_line = 1000

const blanks = ascii_set(" \t")
const word_bytes = ascii_set_where(byte => byte.is_letter() or byte.is_digit() or byte == '_')

// A number takes any letters after it, so that "12x" is one bad number and not two tokens.
const number_bytes = ascii_set_where(byte => word_bytes.has(byte) or byte == '.')

// Each symbol comes before any shorter one that it starts with.
const symbols: List<Text> = "== != <= >= < > + - * ( ) [ ] \{ } :".words().map(word => copy word)

// A mistake becomes a token, which no rule of the grammar accepts. So it's only reported if the
// parser finds none before it.
pub fn tokenize(source: [u8]) -> Tokens {
  var tokens = List<Token>(), line = 0
  for bytes in (source.strip_prefix("\u{feff}") else source).split('\n') {
    line += 1
    scan_line(bytes, line, edit tokens) catch problem {
      tokens.push(Token { kind: :mistake, text: problem.message, line })
      break
    }
  }

  tokens.push(Token { kind: :file_end, text: "", line })
  Tokens { tokens }
}

fn scan_line(bytes: [u8], line: Int, edit tokens: List<Token>) {
  text = bytes.trim_end().utf8() else fail Problem { line, message: "this line isn't UTF-8" }
  if line_breaks.has_stray(bytes) {
    fail Problem { line, message: "this line has a line break that isn't LF or CR LF" }
  }

  var scanner = scan.new(text)
  tokens_before = tokens.size
  scanner.skip_while(blanks)
  while scanner.peek() is some(first) and first != '#' {
    if tokens.size - tokens_before == max_tokens_per_line {
      fail Problem { line, message: "this line has over {max_tokens_per_line} words and symbols" }
    }

    tokens.push(scan_token(edit scanner, first, line))
    scanner.skip_while(blanks)
  }

  tokens.push(Token { kind: :line_end, text: "", line })
}

fn scan_token(edit scanner: scan.Scanner, first: Char, line: Int) -> Token {
  if first.is_digit() {
    return Token { kind: :number, text: scanner.eat_while(number_bytes), line }
  }

  word = scanner.eat_while(word_bytes)
  if not word.is_empty() { return Token { kind: :word, text: word, line } }

  if scanner.eat("\"") {
    text = scanner.eat_chars_while(char => char != '"' and not char.is_unsafe_to_print())
    if scanner.eat("\"") { return Token { kind: :quoted, text, line } }
    fail match scanner.peek() {
      some(char) => unexpected(char, line)
      none => Problem { line, message: "this quote is never closed" }
    }
  }

  for symbol in symbols {
    if scanner.eat(symbol) { return Token { kind: :symbol, text: symbol, line } }
  }

  fail unexpected(first, line)
}

fn unexpected(char: Char, line: Int) -> Problem {
  shown = if char is '!'..='~' { "'{char}'" } else { "U+{Int(char).hex(4).upper_ascii()}" }
  Problem { line, message: "unexpected character {shown}" }
}

pub fn Tokens.peek(self) -> read Token { @tokens[@position] }

// Returns the next token and moves past it, unless it's the end of the file.
pub fn Tokens.next(edit self) -> Token {
  token = @tokens[@position]
  if @position + 1 < @tokens.size { @position += 1 }
  token
}

// Whether this word or symbol comes next.
pub fn Tokens.is_at(self, text: Str) -> Bool {
  @peek().kind is :word | :symbol and @peek().text == text
}

// Moves past this word or symbol if it comes next, and returns whether it did.
pub fn Tokens.eat(edit self, text: Str) -> Bool {
  if not @is_at(text) { return false }
  _ = @next()
  true
}

pub fn Tokens.demand(edit self, text: Str) {
  if not @eat(text) { fail @expected("'{text}'") }
}

pub fn Tokens.skip_line_ends(edit self) {
  while @peek().kind is :line_end { _ = @next() }
}

// The problem that the next token isn't what the parser wants.
pub fn Tokens.expected(self, wanted: Str) -> Problem {
  token = @peek()
  found = match token.kind {
    :word | :number | :symbol => "'{token.text}'"
    :quoted => "\"{token.text}\""
    :line_end => "the end of the line"
    :file_end => "the end of the file"
    :mistake => return Problem { line: token.line, message: token.text }
  }

  Problem { line: token.line, message: "expected {wanted}, but found {found}" }
}
