// Lemmas on the runs of sorted trails that start alike.
part of ranking

spec fn are_sorted(all: [Ranked]) -> Bool {
  every j in 0..all.size {
    every i in 0..j { not all[j].trail.less(all[i].trail) }
  }
}

proof fn run_is_kept(all: [Ranked], start: Int, end: Int, keeps: fn(Ranked) -> Bool) {
  require 0 <= start <= end <= all.size
  require every i, ranked in all { keeps(ranked) == (start <= i < end) }
  decreases all.size
  claim all.filter(keeps) == all[start..end]

  last = all.size - 1
  if last >= 0 {
    run_is_kept(all[..last], min(start, last), min(end, last), keeps)
  }
}

spec fn sharing(all: [Ranked], names: [u8]) -> [Ranked] {
  all.filter(ranked => names.is_prefix_of(ranked.trail))
}

proof fn longer_start_narrows(all: [Ranked], shorter: [u8], longer: [u8]) {
  require shorter.is_prefix_of(longer)
  decreases all.size
  claim sharing(sharing(all, shorter), longer) == sharing(all, longer)

  if all.size > 0 { longer_start_narrows(all[..all.size - 1], shorter, longer) }
}
