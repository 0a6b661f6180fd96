type Number = Int where 0 <= it <= 5

fn numbered(number: Int) -> Placeholder { Placeholder { scheduler: 0, job: 0, number, worker: 0 } }

test "matches a plain list, whatever order the answers come in" (answers: List<Number>) {
  var left = [3, 0, 4, 1].map(number => numbered(number))
  var unreported = Unreported(left)
  for number in answers {
    unreported.settle(numbered(number))
    left.retain(placeholder => placeholder.number != number)
    expect unreported.oldest() == left.first() and unreported.unanswered == Set.of(left)
    for other in 0..=5 {
      expect unreported.has(numbered(other)) == (other is 0 | 1 | 3 | 4)
    }
  }
}
