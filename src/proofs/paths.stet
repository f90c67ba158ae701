// Lemmas for the normal form of a path.
part of paths

// Whether a slash follows a slash or a dot here.
spec fn may_end_special_name(path: [u8], at: Int) -> Bool {
  0 <= at
    and at + 1 < path.size
    and places.is_slash(path[at + 1])
    and (places.is_slash(path[at]) or path[at] == '.')
}

proof fn ordinary_steps_stay(names: [[u8]], steps: [u8], fixed: Size) {
  require steps.size == 0 or (steps[0] != '/' and steps[steps.size - 1] == '/')
  require every i in 1..steps.size {
    if steps[i] == '/' { steps[i - 1] != '/' and steps[i - 1] != '.' }
  }

  decreases steps.size
  claim joined(follow(names, steps, fixed)) == joined(names) + steps

  if steps.find('/') is some(slash) {
    ordinary_steps_stay(names + [steps[..slash]], steps[slash + 1..], fixed)
  }
}

proof fn ordinary_path_stays(path: [u8]) {
  require places.root_size(path) > 0, path[path.size - 1] != '.'
  require every at in 1..path.size { not may_end_special_name(path, at) }
  claim joined(follow([], places.steps_of(path), places.fixed_names(path))) == places.steps_of(path)

  steps = places.steps_of(path)

  ordinary_steps_stay([], steps, places.fixed_names(path))
}

spec fn lowercase_names(names: [[u8]]) -> [[u8]] { names.map(name => lowercase(name)) }

proof fn joining_ignores_case(names: [[u8]]) {
  decreases names.size
  claim joined(lowercase_names(names)) == lowercase(joined(names))

  if names.size > 0 { joining_ignores_case(names[..names.size - 1]) }
}

proof fn entering_ignores_case(names: [[u8]], name: [u8], fixed: Size) {
  claim enter(lowercase_names(names), lowercase(name), fixed)
    == lowercase_names(enter(names, name, fixed))
}

proof fn following_ignores_case(names: [[u8]], steps: [u8], fixed: Size) {
  decreases steps.size
  claim follow(lowercase_names(names), lowercase(steps), fixed)
    == lowercase_names(follow(names, steps, fixed))

  if steps.find('/') is some(slash) {
    entering_ignores_case(names, steps[..slash], fixed)
    following_ignores_case(enter(names, steps[..slash], fixed), steps[slash + 1..], fixed)
  }
}

// The code lowers a key's case before it works out the special names, and the model does so after.
proof fn case_can_go_first(steps: [u8], fixed: Size) {
  claim joined(follow([], lowercase(steps), fixed)) == lowercase(joined(follow([], steps, fixed)))

  following_ignores_case([], steps, fixed)
  joining_ignores_case(follow([], steps, fixed))
}

// Linux goes by a path's very bytes, so a lookup has to. This leaves out only the paths with a name
// that's empty or ends in a dot, as `.` and `..` do.
pub proof fn linux_path_is_its_own_key(path: [u8]) {
  spec ended = path + ['/']

  require places.root_size(path) == 1
  require every i in 1..ended.size {
    if ended[i] == '/' { ended[i - 1] != '/' and ended[i - 1] != '.' }
  }

  claim places.key_of(path) == ended

  ordinary_steps_stay([], ended[1..], 0)
}
