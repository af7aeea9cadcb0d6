// A preview counts on two lists of students, and its claims count on the whole school.
part of moves

proof fn count_helped_and_hurt(
  before: Board,
  after: Board,
  clashing_before: [Size],
  clashing_after: [Size],
) {
  require identical(after.school, before.school)
  require clashing_before.map(id => Int(id)) == ids_with_clashes(before)
  require clashing_after.map(id => Int(id)) == ids_with_clashes(after)
  claim clashing_after.count(id => not has_clash(before, id)) == clashing_only_on(after, before)
  claim clashing_before.size - clashing_after.size
    == clashing_only_on(before, after) - clashing_only_on(after, before)

  prove clashing_after.count(id => not has_clash(before, id))
    == clashing_after.map(id => Int(id)).count(id => not has_clash(before, id))

  // Those who have a clash on both boards cancel out, which leaves the helped less the hurt.
  gain_is_helped_less_hurt(before, after, range_list(0, before.school.students.size))
}

proof fn gain_is_helped_less_hurt(before: Board, after: Board, students: [Int]) {
  claim students.count(id => has_clash(before, id)) - students.count(id => has_clash(after, id))
    == students.count(id => has_clash(before, id) and not has_clash(after, id))
      - students.count(id => has_clash(after, id) and not has_clash(before, id))
}
