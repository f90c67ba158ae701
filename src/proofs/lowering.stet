// Lemmas that lower names a variable at a time, where the model goes by bytes.
part of lowering

spec fn cuts_no_variable(names: [u8], at: Int) -> Bool {
  if sequences.variable_at(names, at - 1) is some(open) and names.get(at) is some(byte) {
    not open.goes_on_with(byte)
  }
}

proof fn lowering_takes_a_step(names: [u8], from: Int, start: Int, end: Int) {
  require 0 <= from <= start <= end <= names.size, cuts_no_variable(names, from)
  require every at in from..start { names[at] != '$' and names[at] != '<' }
  require if sequences.variable_of(names[start..]) is some(variable) {
    start < end
      and (every at in start + 1..end { variable.goes_on_with(names[at]) })
      and (end == names.size or not variable.goes_on_with(names[end]))
  } else {
    start == names.size
  }

  claim every at in from..end { (sequences.variable_at(names, at) is none) == (at < start) }
  claim cuts_no_variable(names, end)

  if sequences.variable_of(names[start..]) is some(variable) {
    sequences.variable_goes_on(names, start, end, variable)
  }
}
