type Number = Int where 0 <= it <= 5

fn numbered(number: Int) -> Placeholder { Placeholder { scheduler: 0, job: 0, number, worker: 0 } }

test "matches a plain list, whatever order the reports are noted in" (noted: List<Number>) {
  var left = [3, 0, 4, 1].map(number => numbered(number))
  var give_ups = GiveUps(left)
  for number in noted {
    give_ups.note(numbered(number))
    left.retain(placeholder => placeholder.number != number)
    expect give_ups.oldest_unnoted() == left.first() and give_ups.unnoted == Set.of(left)
    for other in 0..=5 {
      expect give_ups.has(numbered(other)) == (other is 0 | 1 | 3 | 4)
    }
  }
}
