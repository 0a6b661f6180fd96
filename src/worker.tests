const task = Task { job: 0, number: 0, duration: 100ms }

// The a's are from scheduler 0, and b is from scheduler 1.
const a1 = Placeholder { scheduler: 0, job: 0, number: 1, worker: 0 }
const a2 = Placeholder { ..a1, number: 2 }
const a3 = Placeholder { ..a1, number: 3 }
const a4 = Placeholder { ..a1, number: 4 }
const a5 = Placeholder { ..a1, number: 5 }
const b = Placeholder { scheduler: 1, job: 1, number: 0, worker: 0 }

fn worker_with(placeholders: [Placeholder], slots: Slots = 1) -> Worker {
  var worker = Worker(Timing { retry: 3ms, wait: 10ms }, slots)
  for placeholder in placeholders { _ = worker.handle(:message(placeholder, :reserve)) }
  worker
}

fn Worker.is_idle(self) -> Bool { @running == 0 and @awaited.is_empty() }

fn Worker.only_waits_for(self, placeholder: Placeholder) -> Bool {
  @running == 0 and @awaited.keys() == [placeholder]
}

fn sends(actions: [Action]) -> List<Action> { actions.filter(action => action is :send(_, _)) }

test "an idle worker calls back at once, and again until it's answered" {
  var worker = worker_with([])
  expect worker.handle(:message(a1, :reserve)) == [
    :send(a1, :queued),
    :send(a1, :callback),
    :set_alarm(3ms, :call_again(a1)),
    :set_alarm(10ms, :give_up(a1)),
  ]
  expect worker.handle(:alarm(:call_again(a1)))
    == [:send(a1, :callback), :set_alarm(3ms, :call_again(a1))]
  expect worker.handle(:message(a1, :grant(task))) == [:start(a1, task)]
  expect worker.handle(:alarm(:call_again(a1))) == []
  expect worker.handle(:alarm(:give_up(a1))) == []
}

test "a busy worker only calls back once its task has finished" {
  var worker = worker_with([a1])
  _ = worker.handle(:message(a1, :grant(task)))
  expect worker.handle(:message(b, :reserve)) == [:send(b, :queued)]
  expect worker.handle(:task_finished).has(:send(b, :callback))
}

test "repeated messages don't run a task again" {
  var worker = worker_with([a1, a1])
  _ = worker.handle(:message(a1, :grant(task)))
  expect worker.handle(:task_finished) == []
  expect worker.handle(:message(a1, :reserve)) == [:send(a1, :queued)]
  expect worker.handle(:message(a1, :grant(task))) == []
}

test "placeholders are served in order, and a repeated one keeps its place" {
  var worker = worker_with([a1, b, a2, b])
  for placeholder in [a1, b, a2] {
    expect worker.only_waits_for(placeholder)
    _ = worker.handle(:message(placeholder, :cancel))
  }

  expect worker.is_idle()
}

test "a canceled placeholder is skipped, even if the cancel overtook it" {
  var worker = worker_with([a1, a2])
  expect worker.handle(:message(a2, :cancel)) == []
  expect worker.handle(:message(b, :cancel)) == []
  _ = worker.handle(:message(b, :reserve))
  expect worker.handle(:message(a1, :cancel)) == [] and worker.is_idle()
}

test "a silent scheduler costs one wait, however many placeholders it left" {
  var worker = worker_with([a1, a2, b])
  expect worker.handle(:alarm(:give_up(a1))).has(:send(a1, :gave_up))
  expect worker.only_waits_for(b)
  _ = worker.handle(:message(b, :cancel))
  expect worker.is_idle()
  expect worker.handle(:message(a1, :noted)).has(:send(a2, :callback))
}

test "a grant that comes after the wait isn't run" {
  var worker = worker_with([a1])
  _ = worker.handle(:alarm(:give_up(a1)))
  expect worker.handle(:message(a1, :grant(task))) == [:send(a1, :gave_up)]
  expect worker.is_idle()
}

test "only a reply to the latest report ends a silence, and any other message prompts one" {
  var worker = worker_with([a1, a2])
  _ = worker.handle(:alarm(:give_up(a1)))
  _ = worker.handle(:message(a1, :noted))
  _ = worker.handle(:alarm(:give_up(a2)))
  expect worker.handle(:message(a3, :reserve)) == [:send(a3, :queued), :send(a2, :gave_up)]
  expect worker.handle(:message(a1, :noted)) == [:send(a2, :gave_up)]
  expect worker.handle(:message(a2, :noted)).has(:send(a3, :callback))
}

test "giving up is reported, less and less often, until it's noted" {
  var worker = worker_with([a1])
  expect worker.handle(:alarm(:give_up(a1)))
    == [:send(a1, :gave_up), :set_alarm(3ms, :report_again(a1, 3ms))]
  for (interval, next) in [(3ms, 6ms), (24ms, 48ms), (48ms, 48ms)] {
    expect worker.handle(:alarm(:report_again(a1, interval)))
      == [:send(a1, :gave_up), :set_alarm(next, :report_again(a1, next))]
  }

  _ = worker.handle(:message(a1, :noted))
  expect worker.handle(:alarm(:report_again(a1, 48ms))) == []
}

test "a callback holds its slot until it's canceled or its task ends" {
  var worker = worker_with([a1, b, a2, a3], slots: 2)
  expect worker.awaited.keys() == [a1, b]
  expect sends(worker.handle(:alarm(:call_again(b)))) == [:send(b, :callback)]
  expect worker.handle(:message(b, :grant(task))) == [:start(b, task)]
  expect sends(worker.handle(:message(a1, :cancel))) == [:send(a2, :callback)]
  expect sends(worker.handle(:task_finished)) == [:send(a3, :callback)]
}

// The callbacks' ages follow neither their numbers nor whose wait runs out.
test "all callbacks to a scheduler are given up together, oldest first, and the rest carry on" {
  b2 = Placeholder { ..b, number: 2 }
  var worker = worker_with([a1, a4, b, a2, a3, a5, b2], slots: 5)
  _ = worker.handle(:message(a1, :grant(task)))
  expect sends(worker.handle(:alarm(:give_up(each(a2, a3, a4)))))
    == [:send(a4, :gave_up), :send(a2, :gave_up), :send(a3, :gave_up), :send(b2, :callback)]
  expect worker.running == 1 and Set.of(worker.awaited.keys()) == Set.of([b, b2])
  expect worker.handle(:alarm(:give_up(a3))) == []
}

test "a scheduler is passed over until all reports are answered, and only the oldest is prompted" {
  var worker = worker_with([a1, a2, a3, a4], slots: 3)
  _ = worker.handle(:alarm(:give_up(a1)))
  expect worker.handle(:message(a3, :grant(task))) == [:send(a1, :gave_up)]
  expect worker.handle(:message(a2, :noted)) == []
  expect worker.handle(:message(a2, :noted)) == []
  expect worker.handle(:message(a2, :cancel)) == [:send(a1, :gave_up)]
  expect worker.handle(:alarm(:report_again(a2, 3ms))) == []
  expect sends(worker.handle(:alarm(:report_again(a3, 3ms)))) == [:send(a3, :gave_up)]
  expect worker.handle(:message(a1, :noted)) == []
  expect worker.handle(:message(a3, :cancel)) == [:send(a3, :gave_up)]
  expect sends(worker.handle(:message(a3, :noted))) == [:send(a4, :callback)]
}

test "an answer about an earlier wait prompts a report, and a second one about this wait doesn't" {
  var worker = worker_with([a1, a2, a3, a4], slots: 2)
  _ = worker.handle(:alarm(:give_up(a1)))
  for placeholder in [a1, a2] { _ = worker.handle(:message(placeholder, :noted)) }
  _ = worker.handle(:alarm(:give_up(a3)))
  for _ in 0..2 { expect worker.handle(:message(a3, :noted)) == [] }
  expect worker.handle(:message(a2, :noted)) == [:send(a4, :gave_up)]
}
