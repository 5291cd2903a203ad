// An energy doesn't depend on the order of the bounces.
part of acoustics

pub proof fn reordering_keeps_an_energy(
  a: [Absorption],
  b: [Absorption],
  of_a: Energy,
  of_b: Energy,
) {
  require is_permutation(a, b), is_energy_after(of_a, a), is_energy_after(of_b, b)
  claim of_a == of_b

  reordering_keeps_a_share(a, b)
}

proof fn reordering_keeps_a_share(a: [Absorption], b: [Absorption]) {
  require is_permutation(a, b)
  claim share_after(a) == share_after(b)

  if a.last() is some(last) and b.find(last) is some(at) {
    any_bounce_can_come_last(b[..at], last, b[at + 1..])
    reordering_keeps_a_share(a[..a.size - 1], b[..at] + b[at + 1..])
  }
}

proof fn any_bounce_can_come_last(before: [Absorption], moved: Absorption, after: [Absorption]) {
  claim share_after(before + [moved] + after).0
    == share_after(before + after).0 * (100 - moved.units)
  claim share_after(before + [moved] + after).1 == share_after(before + after).1 * 100

  if after.size > 0 {
    any_bounce_can_come_last(before, moved, after[..after.size - 1])
  }
}
