// Lemmas on what the normal form keeps of a path.
part of places

proof fn step_is_added(names: [[u8]], steps: [u8], name: [u8], fixed: Size) {
  require steps.size == 0 or steps[steps.size - 1] == '/', not name.has('/')
  decreases steps.size
  claim follow(names, steps + name + ['/'], fixed)
    == enter(follow(names, steps, fixed), name, fixed)

  if steps.find('/') is some(slash) {
    step_is_added(enter(names, steps[..slash], fixed), steps[slash + 1..], name, fixed)
  }
}

pub proof fn name_is_added(folder: [u8], name: [u8]) {
  require root_size(folder) > 0 and folder[folder.size - 1] == '/'
  require name != [] and name != ['.'] and name != ['.', '.']
  require every byte in name { not is_slash(byte) }
  claim normal_form(folder + name) == normal_form(folder) + name + ['/']

  short = short_form(folder)
  prove short_form(folder + name) == short + name
  prove steps_of(short + name) == steps_of(short) + name + ['/']

  step_is_added([], steps_of(short), name, fixed_names(short))
}

proof fn steps_stay_printable(names: [[u8]], steps: [u8], fixed: Size) {
  require is_printable(steps), every name in names { is_printable(name) }
  decreases steps.size
  claim every name in follow(names, steps, fixed) { is_printable(name) }

  if steps.find('/') is some(slash) {
    steps_stay_printable(enter(names, steps[..slash], fixed), steps[slash + 1..], fixed)
  }
}

proof fn names_stay_printable(names: [[u8]]) {
  require every name in names { is_printable(name) }
  decreases names.size
  claim is_printable(joined(names))

  if names.size > 0 { names_stay_printable(names[..names.size - 1]) }
}

pub proof fn normal_form_is_printable(path: [u8]) {
  claim if is_printable(path) { is_printable(normal_form(path)) }

  if is_printable(path) {
    short = short_form(path)
    steps_stay_printable([], steps_of(short), fixed_names(short))
    names_stay_printable(follow([], steps_of(short), fixed_names(short)))
  }
}

// As `\\?\P:\show` is of `P:\show`, and `\\?\UNC\nas\lib` is of `\\nas\lib`. This leaves out a
// server whose name starts with `?`, since such a share may itself be a long path.
pub spec fn is_long_form(long: [u8], short: [u8]) -> Bool {
  match root_size(short) {
    3 => long.size >= 4 and forward(long[..4]) == ['/', '/', '?', '/'] and long[4..] == short
    2 => long.size >= 8
      and lowercase(forward(long[..8])) == ['/', '/', '?', '/', 'u', 'n', 'c', '/']
      and long[8..] == short[2..]
      and short.get(2) != '?'
    else => false
  }
}

pub proof fn long_form_is_the_same_place(long: [u8], short: [u8]) {
  require is_long_form(long, short)
  claim normal_form(long) == normal_form(short) by {
    unfold normal_form(long)
    unfold normal_form(short)
  }

  claim key_of(long) == key_of(short)
}
