type Sender = Int where 0 <= it <= 2
type Step = push(Sender) | pop | silence(Sender) | hear(Sender)

test "matches one plain list, searched from the front" (steps: List<Step>) {
  var queue = Queue(), line = List<Placeholder>(), is_silent = [false; 3]
  for number, step in steps {
    match step {
      :push(scheduler) => {
        placeholder = Placeholder { scheduler, job: 0, number, worker: 0 }
        queue.push(placeholder)
        line.push(placeholder)
      }
      :pop => match line.find_where(placeholder => not is_silent[placeholder.scheduler]) {
        some(at) => { expect queue.pop() == line.remove(at) }
        none => { expect queue.pop() is none }
      }
      :silence(scheduler) => {
        queue.mark_silent(scheduler)
        is_silent[scheduler] = true
      }
      :hear(scheduler) => {
        queue.mark_heard(scheduler)
        is_silent[scheduler] = false
      }
    }
  }
}

test "a silent scheduler's placeholders keep their places" {
  var queue = Queue()
  for number, scheduler in [0, 1, 0, 1] {
    queue.push(Placeholder { scheduler, job: 0, number, worker: 0 })
  }

  queue.mark_silent(0)
  expect queue.pop()?.number == 1
  queue.mark_heard(0)
  expect List.filled_by(4, _ => queue.pop()?.number) == [0, 2, 3, none]
}
