// Lemmas that tie an Identity to the model's idea of one asset.
part of identity

// Where the patterns that have letters start, among a template's first `count` bytes.
spec fn cased_starts(template: Template, count: Int) -> [Int] {
  range_list(0, count)
    .filter(at => template.pattern_at(at) is not none and template.normal.get(at) != '#')
}

pub spec fn Identity.is_of(self, template: Template) -> Bool {
  @key == template.key and @pattern_starts == cased_starts(template, template.normal.size)
}

proof fn one_asset_has_one_set_of_starts(a: Template, b: Template, count: Int) {
  require a.is_same_asset(b), 0 <= count <= a.key.size
  require every at in 0..count { (a.normal.get(at) == '#') == (b.normal.get(at) == '#') }
  decreases count
  claim cased_starts(a, count) == cased_starts(b, count)

  if count > 0 { one_asset_has_one_set_of_starts(a, b, count - 1) }
}

pub proof fn identity_is_the_assets(ours: Identity, path: [u8], theirs: Identity, other: [u8]) {
  spec (a, b) = (sequences.template_of(path), sequences.template_of(other))

  require ours.is_of(a), theirs.is_of(b)

  claim (ours == theirs) == a.is_same_asset(b)

  if a.is_same_asset(b) { one_asset_has_one_set_of_starts(a, b, a.key.size) }

  if ours == theirs {
    prove every at in 0..a.key.size { a.pattern_at(at) == b.pattern_at(at) } by {
      sequences.case_changes_no_width(a.normal[at..], b.normal[at..])
    }
  }
}
