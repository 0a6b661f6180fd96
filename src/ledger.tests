import ./samples { workload_of }

// Worker 0 is plain, 1 and 2 have an SSD, and 3 has a GPU too.
fn ledger_of(tasks: Str) -> Ledger {
  text = "workers 1\nworkers 2 ssd\nworkers 1 ssd gpu\njob a at 0s {tasks}"
  Ledger(workload_of(text).jobs[0].groups)
}

fn at_worker(worker: Int, number: Int) -> Placeholder {
  Placeholder { scheduler: 0, job: 0, number, worker }
}

// Calls back, and returns the number of the task that's handed over.
fn Ledger.ask(edit self, worker: Int, number: Int) -> Int? {
  :task(entry) = @answer(at_worker(worker, number)) else return none
  @task(entry).number
}

test "a repeated callback gets the same task, and leaves the next one waiting" {
  var ledger = ledger_of("2x1s")
  expect ledger.ask(0, 0) == 0 and ledger.ask(0, 0) == 0
  expect ledger.has_waiting()
  expect ledger.ask(0, 1) == 1 and ledger.ask(0, 0) == 0
  expect not ledger.has_waiting() and ledger.ask(0, 2) is none
}

test "the most restricted task goes first, and equal ones go in order" {
  var ledger = ledger_of("1s 2x1s:ssd 1s:gpu")
  expect List.filled_by(5, number => ledger.ask(3, number)) == [3, 1, 2, 0, none]
}

test "of two groups that are equally restricted, the one that's named first goes first" {
  for tasks in ["1s:gpu 1s:gpu,ssd 1s:gpu", "1s:gpu,ssd 1s:gpu 1s:ssd,gpu"] {
    var ledger = ledger_of(tasks)
    expect List.filled_by(3, number => ledger.ask(3, number)) == [0, 2, 1]
  }
}

test "restriction counts slots, and not labels" {
  text = "workers 2 a b c\nworkers 1 a b\njob a at 0s 1s:a,b 1s:c"
  var ledger = Ledger(workload_of(text).jobs[0].groups)
  expect ledger.ask(0, 0) == 1
}

test "three one-slot workers are scarcer than two with five slots, and tie with two that have three" {
  for (slots, tasks, first) in [
    (4, "1s:ssd 1s:gpu", 1),
    (2, "1s:ssd 1s:gpu", 0),
    (2, "1s:gpu 1s:ssd", 0),
  ] {
    text = "workers 1 gpu ssd\nworkers 1x{slots} ssd\nworkers 2 gpu\njob a at 0s {tasks}"
    var ledger = Ledger(workload_of(text).jobs[0].groups)
    expect ledger.ask(0, 0) == first
  }
}

test "a worker gets nothing sooner than a task that it can't run" {
  var ledger = ledger_of("1s:gpu 1s:ssd")
  expect ledger.ask(0, 0) is none
  expect ledger.ask(1, 1) == 1 and ledger.ask(2, 2) is none
  expect ledger.ask(3, 3) == 0
}

test "a task is taken back once, however often that's asked" {
  var ledger = ledger_of("1s")
  expect ledger.ask(0, 0) == 0
  expect ledger.take_back(at_worker(0, 0)) == Entry { pool: 0, at: 0 }
  expect ledger.ask(0, 0) == 0 and ledger.has_waiting()  // This is a stale copy of the callback.
  expect ledger.ask(1, 1) == 0
  expect ledger.take_back(at_worker(0, 0)) is none and not ledger.has_waiting()
}
