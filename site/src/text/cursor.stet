// A place in some TeX, and the ways to read on from it.

pub type Cursor { pub readonly rest: Str }

pub fn Cursor.new(source: Str) -> Cursor { Cursor { rest: source } }

pub fn Cursor.is_done(self) -> Bool { @rest.is_empty() }

pub fn Cursor.skip_spaces(edit self) { _ = @read_while(byte => byte.is_space()) }

// Moves past `text` if that comes next.
pub fn Cursor.accept(edit self, text: Str) -> Bool {
  @rest = @rest.strip_prefix(text) else return false
  true
}

pub fn Cursor.read_while(edit self, is_wanted: fn(u8) -> Bool) -> Text {
  @read(@rest.bytes.find_where(byte => not is_wanted(byte)) else @rest.size)
}

// One character, or nothing at the end.
pub fn Cursor.read_char(edit self) -> Text {
  var size = min(1, @rest.size)
  while size < @rest.size and @rest[size] & 0xC0 == 0x80 { size += 1 }
  @read(size)
}

pub fn is_letter(byte: u8) -> Bool { byte is 'a'..='z' | 'A'..='Z' }

// The name of a command, once its backslash has been read.
pub fn Cursor.read_name(edit self) -> Text {
  name = @read_while(is_letter)
  if name.is_empty() { @read_char() } else { name }
}

// A command with its backslash, or else one character.
pub fn Cursor.read_token(edit self) -> Text {
  if @accept(`\`) { `\` + @read_name() } else { @read_char() }
}

// What's inside the next pair of braces, or else the next command or character.
pub fn Cursor.read_argument(edit self) -> Text {
  @skip_spaces()
  if not @accept(`{`) { return @read_token() }

  var inside = "", depth = 1
  while not @is_done() {
    char = @read_char()
    if char == `{` { depth += 1 }
    if char == `}` { depth -= 1 }
    if depth == 0 { break }
    inside.add(char)
    if char == `\` { inside.add(@read_char()) }
  }

  inside
}

// What's inside square brackets, if they come next. A bracket between braces doesn't close them.
pub fn Cursor.read_option(edit self) -> Text? {
  if not @accept("[") { return none }

  var inside = ""
  while not @is_done() and not @accept("]") {
    inside.add(if @rest.starts_with(`{`) { "\{{@read_argument()}}" } else { @read_token() })
  }

  inside
}

// Everything before `closer`, which is passed over too. If it never comes, that's all the rest.
pub fn Cursor.read_until(edit self, closer: Str) -> Text {
  before = @read(@rest.find_bytes(closer) else @rest.size)
  _ = @accept(closer)
  before
}

fn Cursor.read(edit self, size: Size) -> Text {
  text = Text(@rest[..size])
  @rest = @rest[size..]
  text
}
