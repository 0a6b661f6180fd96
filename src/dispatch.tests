import random
import ./samples { workload_of }

// A job with two placeholders for each task, on four workers. Only worker 3 has a GPU.
type Bench { dispatch: Dispatch, first: List<Placeholder>, rng: Rng }

fn Bench.new(tasks: Str) -> Bench {
  job = workload_of("workers 3\nworkers 1 gpu\njob a at 0s {tasks}").jobs[0]
  var rng = random.new(1)
  (dispatch, sends) = start(0, 0, job.groups, 2, edit rng)
  expect sends.all(send => send.message is :reserve)
  Bench { dispatch, first: sends.map(send => send.placeholder), rng }
}

// Returns what the scheduler says, as in "reserve 4", with each placeholder's number.
fn Bench.tell(edit self, placeholder: Placeholder, event: Event) -> List<Text> {
  @dispatch.handle(placeholder, event, edit @rng).map(send => match send.message {
    :grant(task) => "grant {send.placeholder.number} task {task.number}"
    else => "{send.message} {send.placeholder.number}".replace(":", "")
  })
}

fn Bench.tell_first(edit self, number: Int, event: Event) -> List<Text> {
  @tell(@first[number], event)
}

test "placeholders go to different workers, and only to eligible ones" {
  expect Bench("2x1s").first.map(placeholder => placeholder.worker).sorted() == [0, 1, 2, 3]
  expect Bench("1s:gpu").first.map(placeholder => placeholder.worker) == [3, 3]
}

test "the leftovers are canceled when the last task is handed over" {
  var bench = Bench("2x1s")
  expect bench.tell_first(2, :message(:callback)) == ["grant 2 task 0"]
  expect bench.tell_first(2, :message(:callback)) == ["grant 2 task 0"]
  expect bench.tell_first(0, :message(:callback)).sorted()
    == ["cancel 1", "cancel 3", "grant 0 task 1"]
  expect bench.tell_first(1, :message(:callback)) == ["cancel 1"]
}

test "a placeholder that isn't confirmed in time is replaced" {
  var bench = Bench("1s")
  expect bench.tell_first(0, :message(:queued)) == [] and bench.tell_first(0, :reply_due) == []
  expect bench.tell_first(1, :reply_due) == ["cancel 1", "reserve 2"]
  expect bench.tell_first(1, :message(:callback)) == ["cancel 1"]
}

test "a placeholder that's given up is replaced once, and its late callback gets nothing" {
  var bench = Bench("1s")
  expect bench.tell_first(0, :message(:gave_up)) == ["noted 0", "reserve 2"]
  expect bench.tell_first(0, :message(:gave_up)) == ["noted 0"]
  expect bench.tell_first(0, :message(:callback)) == ["cancel 0"]
}

test "a task whose grant was lost gets new placeholders" {
  var bench = Bench("1s")
  expect bench.tell_first(0, :message(:callback)) == ["grant 0 task 0", "cancel 1"]
  expect bench.tell_first(0, :message(:gave_up)) == ["noted 0", "reserve 2", "reserve 3"]
  expect bench.tell_first(0, :message(:gave_up)) == ["noted 0"]
  expect bench.tell_first(0, :message(:callback)) == ["grant 0 task 0"]
  expect bench.tell(bench.dispatch.open.keys()[0], :message(:callback))
    == ["grant 2 task 0", "cancel 3"]
}

test "a placeholder that a more restricted task takes is replaced" {
  var bench = Bench("2x1s 1s:gpu")
  number = bench.first.find_where(placeholder => placeholder.worker == 3) else panic("it has one")
  expect number < 4
  expect bench.tell_first(number, :message(:callback)) == ["grant {number} task 2", "reserve 6"]
}

test "a canceled placeholder gets nothing, but one that has a task keeps it" {
  var bench = Bench("2x1s")
  expect bench.tell_first(0, :message(:callback)) == ["grant 0 task 0"]
  closing: Event = each(:reply_due, :message(:gave_up))
  for number in [0, 1] { _ = bench.tell_first(number, closing) }
  expect bench.tell_first(0, :message(:callback)) == ["grant 0 task 0"]
  expect bench.tell_first(1, :message(:callback)) == ["cancel 1"]
}

test "a placeholder that called back in vain gets nothing, even once a task for it is back" {
  var bench = Bench("2x1s 1s:gpu")
  [a, b, late] = bench.first.filter(placeholder => placeholder.worker != 3)
    else panic("each plain worker has one")
  for placeholder in [a, b] { _ = bench.tell(placeholder, :message(:callback)) }
  expect bench.tell(late, :message(:callback)) == ["cancel {late.number}"]
  _ = bench.tell(a, :message(:gave_up))
  expect bench.tell(late, :message(:callback)) == ["cancel {late.number}"]
}
