// FORMAT.md's rules for text, a byte at a time.

pub spec data State { in_string: Bool = false, in_comment: Bool = false, is_escaping: Bool = false }

pub spec fn State.after(self, byte: u8) -> State {
  if byte == '\n' { return State {} }
  State {
    in_string: @in_string != (byte == '"' and not @is_escaping and not @in_comment),
    in_comment: @in_comment or (byte == '#' and not @in_string),
    is_escaping: byte == '\\' and not @is_escaping,
  }
}

// Where the string that's open at `at` ends, or `limit` if it doesn't by then.
pub spec fn string_end(bytes: [u8], at: Int, limit: Int, state: State) -> Int {
  decreases limit - at
  claim at <= result <= max(at, limit) and result <= max(at, bytes.size)

  if not (0 <= at < limit <= bytes.size) or not state.after(bytes[at]).in_string { return at }
  string_end(bytes, at + 1, limit, state.after(bytes[at]))
}

pub spec fn needs_escape(byte: u8) -> Bool { byte == '\\' or byte == '"' }

// The string that the bytes between two quotes stand for.
pub spec fn unescaped(stored: [u8]) -> [u8] {
  decreases stored.size

  if stored.size < 2 { return stored }
  if stored[0] == '\\' and needs_escape(stored[1]) {
    [stored[1]] + unescaped(stored[2..])
  } else {
    [stored[0]] + unescaped(stored[1..])
  }
}

pub spec fn escaped(string: [u8]) -> [u8] {
  string.flat_map(byte => if needs_escape(byte) { ['\\', byte] } else { [byte] })
}

// Whether the byte before `at` is a backslash that isn't escaped itself.
pub spec fn is_escaped(stored: [u8], at: Int) -> Bool {
  decreases at

  0 < at <= stored.size and stored[at - 1] == '\\' and not is_escaped(stored, at - 1)
}

// A piece of a text, and the state that it starts in.
pub spec data Reading { first: State, bytes: List<u8> }

// The state just before a byte.
pub spec fn Reading.state(self, at: Int) -> State {
  decreases at

  if 0 < at <= @bytes.size { @state(at - 1).after(@bytes[at - 1]) } else { @first }
}

pub spec fn Reading.opens(self, at: Int) -> Bool {
  not @state(at).in_string and @state(at + 1).in_string
}

pub spec fn Reading.closes(self, at: Int) -> Bool {
  @state(at).in_string and not @state(at + 1).in_string
}

pub spec fn Reading.is_unclosed(self, at: Int) -> Bool {
  @bytes.get(at) == '\n' and @state(at).in_string
}

pub spec fn Reading.string_end(self, at: Int) -> Int {
  string_end(@bytes, at, @bytes.size, @state(at))
}
