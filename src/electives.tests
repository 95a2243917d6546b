import ./model
import ./samples { course, problem_of }

test "a term has only the extras that it could hold, however many electives there are" {
  problem = problem_of(List.filled(1000, course()) + [course(4)], [], max_credits: 7)
  outlook = Outlook(problem, 1)
  expect slots_with_extras(outlook, Selection(problem, outlook))[0].extras == [300, 300, 400]
}

test "a term's extras fill any room as well as all of the candidates would" {
  for problem in model.random_problems(3000) {
    outlook = Outlook(problem, 5)
    var selection = Selection(problem, outlook)
    if not selection.settle(outlook) { continue }
    for term, slot in slots_with_extras(outlook, selection) {
      few = Sums(slot.extras, slot.room)
      all = Sums(outlook.credits_open_in(term, candidates(outlook, selection)), slot.room)
      for room in 0..=slot.room by 50 {
        expect few.largest_within(room) == all.largest_within(room)
      }
    }
  }
}
