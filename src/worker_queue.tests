import ./give_ups { GiveUps }

type Sender = Int where 0 <= it <= 2
type Step = push(Sender) | pop | pass_over(Sender) | resume(Sender)

test "matches one plain list, searched from the front" (steps: List<Step>) {
  var queue = Queue(), passed_over = PassedOver()
  var line = List<Placeholder>(), is_skipped = [false; 3]
  for number, step in steps {
    match step {
      :push(scheduler) => {
        placeholder = Placeholder { scheduler, job: 0, number, worker: 0 }
        queue.push(placeholder)
        line.push(placeholder)
      }
      :pop => match line.find_where(placeholder => not is_skipped[placeholder.scheduler]) {
        some(at) => { expect queue.pop(passed_over) == line.remove(at) }
        none => { expect queue.pop(passed_over) is none }
      }
      :pass_over(scheduler) => {
        passed_over[scheduler] = Box.of(GiveUps([]))
        is_skipped[scheduler] = true
      }
      :resume(scheduler) => {
        passed_over.swap_remove(scheduler)
        is_skipped[scheduler] = false
      }
    }
  }
}

test "placeholders that are passed over keep their places" {
  var queue = Queue()
  for number, scheduler in [0, 1, 0, 1] {
    queue.push(Placeholder { scheduler, job: 0, number, worker: 0 })
  }

  expect queue.pop(Map.of_pairs([(0, Box.of(GiveUps([])))]))?.number == 1
  expect List.filled_by(4, _ => queue.pop(Map())?.number) == [0, 2, 3, none]
}
