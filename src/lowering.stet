// What `--lower-case` does to a moved path's own names.
part proofs/lowering

import ./model/sequences

const variable_starts = ascii_set("$<")
const brace_ends = ascii_set(`}/`)
const angle_ends = ascii_set(">/")
const word_bytes = ascii_set_where(byte => byte is 'a'..='z' | 'A'..='Z' | '0'..='9' | '_')

// Puts ASCII letters in lower case, except in variables, since no renderer expands `$os`. That
// keeps frame patterns too, as those with capitals are variables.
pub fn lower_outside_variables(edit names: [u8]) {
  claim names == sequences.lowered(old names)

  var from: Size = 0
  loop {
    invariant from <= names.size and names[from..] == (old names)[from..]
    invariant names[..from] == sequences.lowered(old names)[..from]
    invariant cuts_no_variable(old names, from)  // So the search can start again from there.

    start = find_from(names, from, variable_starts)
    end = match names[start..] {
      [] => start
      ['$', '{', ..] => find_from(names, start + 1, brace_ends)
      ['<', ..] => find_from(names, start + 1, angle_ends)
      else => names.skip(start + 1, word_bytes)
    }

    proof lowering_takes_a_step(old names, from, start, end)
    for edit byte in names[from..start] { byte = byte.lower_ascii() }
    if end == names.size { return }
    from = end
  }
}

// Returns the size if there's no such byte.
inline fn find_from(bytes: [u8], from: Size, set: AsciiSet) -> Size {
  from + (bytes[from..].find_in(set) else bytes.size - from)
}
