const task = Task { job: 0, number: 0, duration: 100ms }

// The a's are from scheduler 0, and b is from scheduler 1.
const a1 = Placeholder { scheduler: 0, job: 0, number: 1, worker: 0 }
const a2 = Placeholder { ..a1, number: 2 }
const a3 = Placeholder { ..a1, number: 3 }
const a4 = Placeholder { ..a1, number: 4 }
const a5 = Placeholder { ..a1, number: 5 }
const b = Placeholder { scheduler: 1, job: 1, number: 0, worker: 0 }

fn worker_with(placeholders: [Placeholder], slots: Slots = 1, limit: Count? = none) -> Worker {
  var worker = Worker(Timing { retry: 3ms, wait: 10ms }, slots, limit)
  for placeholder in placeholders { _ = worker.handle(:message(placeholder, :reserve)) }
  worker
}

fn Worker.is_idle(self) -> Bool { @running == 0 and @awaited.is_empty() }

fn Worker.only_waits_for(self, placeholder: Placeholder) -> Bool {
  @running == 0 and @awaited.keys() == [placeholder]
}

fn sends(actions: [Action]) -> List<Action> { actions.filter(action => action is :send(_, _)) }

test "an idle worker calls back at once, and again until it's answered" {
  var worker = worker_with([])
  expect worker.handle(:message(a1, :reserve)) == [
    :send(a1, :queued),
    :send(a1, :callback),
    :set_alarm(3ms, :call_again(a1)),
    :set_alarm(10ms, :give_up(a1)),
  ]
  expect worker.handle(:alarm(:call_again(a1)))
    == [:send(a1, :callback), :set_alarm(3ms, :call_again(a1))]
  expect worker.handle(:message(a1, :grant(task))) == [:start(a1, task)]
  expect worker.handle(:alarm(:call_again(a1))) == []
  expect worker.handle(:alarm(:give_up(a1))) == []
}

test "a busy worker only calls back once its task has finished" {
  var worker = worker_with([a1])
  _ = worker.handle(:message(a1, :grant(task)))
  expect worker.handle(:message(b, :reserve)) == [:send(b, :queued)]
  expect worker.handle(:task_finished).has(:send(b, :callback))
}

test "repeated messages don't run a task again" {
  var worker = worker_with([a1, a1])
  _ = worker.handle(:message(a1, :grant(task)))
  expect worker.handle(:task_finished) == []
  expect worker.handle(:message(a1, :reserve)) == [:send(a1, :queued)]
  expect worker.handle(:message(a1, :grant(task))) == []
}

test "placeholders are served in order, and a repeated one keeps its place" {
  var worker = worker_with([a1, b, a2, b])
  for placeholder in [a1, b, a2] {
    expect worker.only_waits_for(placeholder)
    _ = worker.handle(:message(placeholder, :cancel))
  }

  expect worker.is_idle()
}

test "a canceled placeholder is skipped, even if the cancel overtook it" {
  var worker = worker_with([a1, a2])
  expect worker.handle(:message(a2, :cancel)) == []
  expect worker.handle(:message(b, :cancel)) == []
  _ = worker.handle(:message(b, :reserve))
  expect worker.handle(:message(a1, :cancel)) == [] and worker.is_idle()
}

test "a silent scheduler costs one wait, however many placeholders it left" {
  var worker = worker_with([a1, a2, b])
  expect worker.handle(:alarm(:give_up(a1))).has(:send(a1, :gave_up))
  expect worker.only_waits_for(b)
  _ = worker.handle(:message(b, :cancel))
  expect worker.is_idle()
  expect worker.handle(:message(a1, :noted)).has(:send(a2, :callback))
}

test "a grant that comes after the wait isn't run" {
  var worker = worker_with([a1])
  _ = worker.handle(:alarm(:give_up(a1)))
  expect worker.handle(:message(a1, :grant(task))) == [:send(a1, :gave_up)]
  expect worker.is_idle()
}

test "passing over only ends when the latest report is noted, and any other message prompts it" {
  var worker = worker_with([a1, a2])
  _ = worker.handle(:alarm(:give_up(a1)))
  _ = worker.handle(:message(a1, :noted))
  _ = worker.handle(:alarm(:give_up(a2)))
  expect worker.handle(:message(a3, :reserve)) == [:send(a3, :queued), :send(a2, :gave_up)]
  expect worker.handle(:message(a1, :noted)) == [:send(a2, :gave_up)]
  expect worker.handle(:message(a2, :noted)).has(:send(a3, :callback))
}

test "giving up is reported, less and less often, until it's noted" {
  var worker = worker_with([a1])
  expect worker.handle(:alarm(:give_up(a1)))
    == [:send(a1, :gave_up), :set_alarm(3ms, :report_again(a1, 3ms))]
  for (interval, next) in [(3ms, 6ms), (24ms, 48ms), (48ms, 48ms)] {
    expect worker.handle(:alarm(:report_again(a1, interval)))
      == [:send(a1, :gave_up), :set_alarm(next, :report_again(a1, next))]
  }

  _ = worker.handle(:message(a1, :noted))
  expect worker.handle(:alarm(:report_again(a1, 48ms))) == []
}

test "a callback holds its slot until it's canceled or its task ends" {
  var worker = worker_with([a1, b, a2, a3], slots: 2)
  expect worker.awaited.keys() == [a1, b]
  expect sends(worker.handle(:alarm(:call_again(b)))) == [:send(b, :callback)]
  expect worker.handle(:message(b, :grant(task))) == [:start(b, task)]
  expect sends(worker.handle(:message(a1, :cancel))) == [:send(a2, :callback)]
  expect sends(worker.handle(:task_finished)) == [:send(a3, :callback)]
}

// The callbacks' ages follow neither their numbers nor whose wait runs out.
test "all callbacks to a scheduler are given up together, oldest first, and the rest carry on" {
  b2 = Placeholder { ..b, number: 2 }
  var worker = worker_with([a1, a4, b, a2, a3, a5, b2], slots: 5)
  _ = worker.handle(:message(a1, :grant(task)))
  expect sends(worker.handle(:alarm(:give_up(each(a2, a3, a4)))))
    == [:send(a4, :gave_up), :send(a2, :gave_up), :send(a3, :gave_up), :send(b2, :callback)]
  expect worker.running == 1 and Set.of(worker.awaited.keys()) == Set.of([b, b2])
  expect worker.handle(:alarm(:give_up(a3))) == []
}

test "a scheduler is passed over until all reports are noted, and only the oldest is prompted" {
  var worker = worker_with([a1, a2, a3, a4], slots: 3)
  _ = worker.handle(:alarm(:give_up(a1)))
  expect worker.handle(:message(a3, :grant(task))) == [:send(a1, :gave_up)]
  expect worker.handle(:message(a2, :noted)) == []
  expect worker.handle(:message(a2, :noted)) == []
  expect worker.handle(:message(a2, :cancel)) == [:send(a1, :gave_up)]
  expect worker.handle(:alarm(:report_again(a2, 3ms))) == []
  expect sends(worker.handle(:alarm(:report_again(a3, 3ms)))) == [:send(a3, :gave_up)]
  expect worker.handle(:message(a1, :noted)) == []
  expect worker.handle(:message(a3, :cancel)) == [:send(a3, :gave_up)]
  expect sends(worker.handle(:message(a3, :noted))) == [:send(a4, :callback)]
}

test "noting an earlier wait's report prompts one, and noting this wait's twice doesn't" {
  var worker = worker_with([a1, a2, a3, a4], slots: 2)
  _ = worker.handle(:alarm(:give_up(a1)))
  for placeholder in [a1, a2] { _ = worker.handle(:message(placeholder, :noted)) }
  _ = worker.handle(:alarm(:give_up(a3)))
  for _ in 0..2 { expect worker.handle(:message(a3, :noted)) == [] }
  expect worker.handle(:message(a2, :noted)) == [:send(a4, :gave_up)]
}

fn Worker.accepts(edit self, placeholder: Placeholder) -> Bool {
  actions = @handle(:message(placeholder, :reserve))
  expect actions.has(:send(placeholder, :queued)) or actions == [:turn_away(placeholder)]
  actions.has(:send(placeholder, :queued))
}

test "a worker takes one placeholder for each free slot, and then its limit for each slot" {
  slots = each(1, 2, 1024)
  limit = each(1, 3)
  var worker = worker_with([], slots, limit)
  for number in 0..5000 {
    expect worker.accepts(Placeholder { ..a1, scheduler: number % 3, number })
      == (number < slots + limit * slots)
  }
}

test "the largest limit doesn't overflow" {
  var worker = worker_with([], slots: 1024, limit: 4_294_967_295)
  for number in 0..2000 { expect worker.accepts(Placeholder { ..a1, number }) }
}

test "a full worker answers the placeholders that it knows, and forgets the others" {
  var worker = worker_with([a1, a2], limit: 1)
  _ = worker.handle(:message(a4, :cancel))
  for known in [a1, a2, a4] { expect worker.accepts(known) }
  expect not worker.accepts(a3) and not worker.accepts(a3)
  expect worker.handle(:message(a1, :cancel)).has(:send(a2, :callback))
  expect worker.accepts(a3)
  expect worker.handle(:message(a2, :cancel)).has(:send(a3, :callback))
}

test "a late copy of a placeholder that was turned away is only served if it wasn't canceled" {
  var worker = worker_with([a1, a2], limit: 1)
  turned_away = List.filled_by(300, at => Placeholder { ..b, number: (300 - at) * 1024 })
  for at, placeholder in turned_away {
    expect not worker.accepts(placeholder)
    if at % 3 != 0 { _ = worker.handle(:message(placeholder, :cancel)) }
  }

  for placeholder in [a1, a2] { _ = worker.handle(:message(placeholder, :cancel)) }
  for at, placeholder in turned_away {
    expect worker.accepts(placeholder) and worker.is_idle() == (at % 3 != 0)
    _ = worker.handle(:message(placeholder, :cancel))
  }
}

test "a cancel makes room once, and only if its placeholder was waiting its turn" {
  var worker = worker_with([a1, a2, a3], limit: 2)
  _ = worker.handle(:message(a1, :grant(task)))
  for placeholder in [a1, a2, a2, b] { _ = worker.handle(:message(placeholder, :cancel)) }
  expect worker.accepts(a4) and not worker.accepts(a5)
  expect sends(worker.handle(:task_finished)) == [:send(a3, :callback)]
  expect worker.accepts(a5) and not worker.accepts(Placeholder { ..b, number: 1 })
}

test "a silent scheduler's placeholders take room only from its own, and none is dropped" {
  [b2, b3] = [2, 3].map(number => Placeholder { ..b, number }) else panic("there are two")
  var worker = worker_with([a1, a2], limit: 1)
  expect not worker.accepts(b)
  _ = worker.handle(:alarm(:give_up(a1)))
  expect not worker.accepts(a3)  // This prompts no report either.
  expect worker.accepts(b) and worker.accepts(b2) and not worker.accepts(b3)

  // Once it's back, the queue is over its limit, and is served in order.
  _ = worker.handle(:message(a1, :noted))
  expect sends(worker.handle(:message(b, :cancel))) == [:send(a2, :callback)]
  expect not worker.accepts(b3)
  expect sends(worker.handle(:message(a2, :cancel))) == [:send(b2, :callback)]
  expect worker.accepts(b3)
}

type Sender = Int where 0 <= it <= 2
type Number = Int where 0 <= it <= 5
type Small = Int where 1 <= it <= 2
type Then = nothing | cancel | grant | give_up | note | finish

// Each step leaves a placeholder, and then may do something to any other, so that queues fill up.
data Step { sender: Sender, number: Number, then: Then, other: u8 }

// The model is a plain list of the placeholders that are waiting their turn. It's kept from the
// events and the actions, and not from the worker's records.
test "a worker turns away exactly the new placeholders that find it full" (
  slots: Small,
  limit: Small,
  steps: List<Step>,
) {
  var worker = worker_with([], slots, limit)
  var known = Set<Placeholder>(), waiting = List<Placeholder>(), reporting = Set<Placeholder>()
  var named = List<Placeholder>()
  for step in steps {
    left = Placeholder { scheduler: step.sender, job: 0, number: step.number, worker: 0 }
    named.push(left)
    other = named[Int(step.other) % named.size]
    then: List<Event> = match step.then {
      :nothing => []
      :cancel => [:message(other, :cancel)]
      :grant => [:message(other, :grant(task))]
      :give_up => [:alarm(:give_up(other))]
      :note => [:message(other, :noted)]
      :finish => [:task_finished]
    }

    for event in [Event.message(left, :reserve)] + then {
      actions = worker.handle(event)
      match event {
        :message(about, :reserve) => {
          in_the_way = waiting.count(earlier => {
            earlier.scheduler == about.scheduler
              or not reporting.any(report => report.scheduler == earlier.scheduler)
          })

          if in_the_way >= limit * slots and not known.has(about) {
            expect actions == [:turn_away(about)]
          } else {
            expect actions.has(:send(about, :queued)) and not actions.has(:turn_away(about))
            if known.add(about) { waiting.push(about) }
          }
        }
        :message(about, :cancel) => {
          known.add(about)
          waiting.retain(placeholder => placeholder != about)
        }
        :message(about, :noted) => { reporting.swap_remove(about) }
        else => {}
      }

      for action in actions {
        if action is :send(about, :gave_up) { reporting.add(about) }
        if action is :send(about, :callback) { waiting.retain(placeholder => placeholder != about) }
      }
    }
  }

  // None that it accepted was dropped.
  queued =
    Set.of(worker.queue.lanes.values().flat_map(lane => lane.map(entry => entry.placeholder)))
  expect waiting.all(
    placeholder => queued.has(placeholder) and worker.stages[placeholder] is :queued
  )
}
