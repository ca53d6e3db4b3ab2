// Why `fair_plan` may give up, when those who have to keep an offer can't all be matched.
part of steering

// `their_plan` is a best plan for just those children, and leaves one of them out. Any plan that
// looked after them all would be a better one, with the other children's offers taken away.
proof fn someone_is_left_out(
  left_out: Size,
  their_plan: [Size?],
  theirs: [List<Size>],
  choices: [List<Size>],
  kept: [Size?],
  other: [Size?],
) {
  require kept.size == choices.size
    and theirs.size == choices.size
    and is_possible(their_plan, theirs)
  require every child, offer in kept {
    if offer is none { theirs[child].is_empty() } else { theirs[child] == choices[child] }
  }

  require every plan: List<Size?> {
    if is_possible(plan, theirs) { clothed_by(plan) <= clothed_by(their_plan) }
  }

  require left_out < kept.size and kept[left_out] is not none and their_plan[left_out] is none
  claim not (is_possible(other, choices) and looks_after(other, kept))

  if not (is_possible(other, choices) and looks_after(other, kept)) { return }
  better =
    range_list(0, kept.size).map(child => if kept[child] is none { none } else { other[child] })

  // It's a plan for just those children, which clothes all that `their_plan` does and one more.
  prove is_possible(better, theirs)
  prove every child in 0..kept.size { their_plan[child] is none or better[child] is not none }
  prove clothed_by(their_plan) < clothed_by(better)
}
