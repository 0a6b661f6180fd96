// Workloads and conditions that several modules' tests share.
import ./cluster { WorkerId }
import ./eligible { Eligible }
import ./experiment { Conditions }
import ./network { Faults }
import ./parser
import ./workload { Workload }

// Every message takes exactly 1ms, so completion times can be worked out by hand.
pub const exact = Conditions {
  faults: Faults { delay: 1ms, jitter: 0s, loss: 0.0, duplicates: 0.0 },
  probes: 2,
  wait: 10ms,
  seed: 1,
}

pub fn workload_of(text: Str) -> Workload { parser.parse(text, exact.probes) }

pub fn ids_of(eligible: Eligible) -> List<WorkerId> {
  eligible.ranges.flat_map(range => List.filled_by(range.end - range.start, at => range.start + at))
}

const max_tasks_with_limit = 30

pub type Few = Int where 1 <= it <= 4
type Millis = Int where 0 <= it <= 60
type Share = Int where 0 <= it <= 60

pub table Kind | labels: List<Text> {
  plain        | []
  gpu          | ["gpu"]
  ssd          | ["ssd"]
  both         | ["gpu", "ssd"]
}

pub table Wait | time: Duration {
  usual        | 10ms
  short        | 7500us
  long         | 45ms
}

pub data SampleWorker { kind: Kind, slots: Few }
pub data Batch { count: Few, ms: Millis, needs: Kind }
pub data SampleJob { arrival_ms: Millis, via: u8?, first: Batch, rest: List<Batch> }

pub data Pause { scheduler: u8, start_ms: Millis, extra_ms: Millis, is_for_good: Bool }

// A generated workload, on a generated network.
pub data Sample {
  schedulers: Few,
  first_slots: Few,
  extra_workers: List<SampleWorker>,
  first_job: SampleJob,
  other_jobs: List<SampleJob>,
  pauses: List<Pause>,
  probes: Few,
  queue: Few?,
  wait: Wait,
  jitter_ms: Few,
  loss: Share,
  duplicates: Share,
  seed: u32,
}

// This is for tests that do a lot of work at each event.
pub type SmallSample = Sample
  where it.other_jobs.size <= 12
    and it.pauses.size <= 12
    and it.jobs().all(job => job.rest.size <= 12)

// This is for tests in which workers are often full.
pub type TinySample = Sample
  where it.extra_workers.size <= 2
    and it.other_jobs.size <= 5
    and it.pauses.size <= 5
    and it.jobs().all(job => job.rest.size <= 2)

// Worker 0 has both labels, so that every task can run somewhere.
pub fn Sample.workers(self) -> List<Kind> {
  [Kind.both] + @extra_workers.map(worker => worker.kind)
}

pub fn Sample.slots_of(self, worker: Int) -> Int {
  if worker == 0 { @first_slots } else { @extra_workers[worker - 1].slots }
}

// Counts the slots that can run a task.
pub fn Sample.slots_for(self, needs: Kind) -> Int {
  @first_slots
    + @extra_workers.sum(worker => if worker.kind.meets(needs) { worker.slots } else { 0 })
}

pub fn Sample.jobs(self) -> List<SampleJob> { [@first_job] + @other_jobs }

pub fn Sample.scheduler_of(self, job: Int) -> Int {
  via = if job == 0 { @first_job.via } else { @other_jobs[job - 1].via }
  (via.map(named => Int(named)) else job) % @schedulers
}

// Returns how long each of the job's tasks takes, by its number.
pub fn SampleJob.durations(self) -> List<Duration> {
  ([@first] + @rest).flat_map(batch => List.filled(batch.count, batch.ms * 1ms))
}

// Returns what each of the job's tasks needs, by its number.
pub fn SampleJob.needs(self) -> List<Kind> {
  ([@first] + @rest).flat_map(batch => List.filled(batch.count, batch.needs))
}

pub fn Kind.meets(self, needs: Kind) -> Bool { needs is :plain or self is :both or self == needs }

// Says whether a job's scheduler is never gone for good, so that the job has to finish.
pub fn Sample.must_finish(self, job: Int) -> Bool {
  not @pauses.any(
    pause => pause.is_for_good and pause.scheduler % @schedulers == @scheduler_of(job)
  )
}

fn Pause.end_ms(self) -> Int { @start_ms + 1 + @extra_ms * 3 }

pub fn Pause.covers(self, now: Duration) -> Bool {
  @start_ms * 1ms <= now and (@is_for_good or now < @end_ms() * 1ms)
}

// Returns how much of the time from `start` to `end` is in this pause.
pub fn Pause.overlap(self, start: Duration, end: Duration) -> Duration {
  last = if @is_for_good { end } else { min(end, @end_ms() * 1ms) }
  max(last - max(start, @start_ms * 1ms), 0s)
}

pub fn Sample.is_silent(self, scheduler: Int, now: Duration) -> Bool {
  @pauses.any(pause => pause.scheduler % @schedulers == scheduler and pause.covers(now))
}

// Returns when a job's scheduler is first able to take it, if it ever is. Pauses end within a
// second.
pub fn Sample.start_of(self, job: Int) -> Duration? {
  for ms in @jobs()[job].arrival_ms..1000 {
    if not @is_silent(@scheduler_of(job), ms * 1ms) { return ms * 1ms }
  }

  none
}

// Says whether a scheduler that takes job `first` before job `second` is taking them in order.
pub fn Sample.may_precede(self, first: Int, second: Int) -> Bool {
  jobs = @jobs()
  @scheduler_of(first) != @scheduler_of(second)
    or (jobs[first].arrival_ms, first) <= (jobs[second].arrival_ms, second)
}

// Checks how often each task of each job ran.
pub fn Sample.check_runs(self, runs: [List<Int>], completions: [Duration?]) {
  for job, counts in runs {
    expect counts.all(count => count <= 1)
    expect (completions[job] is not none) == counts.all(count => count == 1)
    if @must_finish(job) { expect completions[job] is not none }
  }
}

// Checks that a time limit changes nothing but which jobs finish. It tries the moment that one of
// them ends, and the moment before.
pub fn Sample.check_until<E>(self, completions: fn(Conditions) -> List<Duration?> fails E) {
  whole = completions(@conditions())
  arrivals = @jobs().map(job => job.arrival_ms * 1ms)
  chosen = Int(@seed) % whole.size
  end = arrivals[chosen] + (whole[chosen] else 30ms)
  for until in [end - 1us, end] {
    cut = completions(Conditions { ..@conditions(), until })
    for job, time in whole {
      expect cut[job]
        == if time is some(taken) and arrivals[job] + taken <= until { time } else { none }
    }
  }
}

pub fn Sample.text(self) -> Text {
  var text = "schedulers {@schedulers}\n"
  for id, kind in @workers() {
    text += "workers 1x{@slots_of(id)} {kind.labels.join(" ")}\n"
  }

  for id, job in @jobs() {
    text += "job j{id} at {job.arrival_ms}ms"
    if job.via is some(named) { text += " via {named % @schedulers}" }
    for batch in [job.first] + job.rest {
      text += " {batch.count}x{batch.ms}ms"
      if batch.needs is not :plain { text += ":{batch.needs.labels.join(",")}" }
    }

    text += "\n"
  }

  for pause in @pauses {
    text += "silence {pause.scheduler % @schedulers} from {pause.start_ms}ms"
    text += if pause.is_for_good { "\n" } else { " to {pause.end_ms()}ms\n" }
  }

  text
}

// Describes the same workload, with each pause as two silences that touch or overlap.
pub fn Sample.text_with_split_pauses(self) -> Text {
  var text = Sample { ..self, pauses: [] }.text()
  for at, pause in @pauses {
    line = "silence {pause.scheduler % @schedulers} from"
    middle_us = (pause.start_ms + pause.end_ms()) * 500
    overlap_us = if at % 2 == 0 { (pause.end_ms() - pause.start_ms) * 400 } else { 0 }
    text += "{line} {middle_us - overlap_us}us"
    text += if pause.is_for_good { "\n" } else { " to {pause.end_ms()}ms\n" }
    text += "{line} {pause.start_ms}ms to {middle_us}us\n"
  }

  text
}

pub fn Sample.conditions(self) -> Conditions {
  faults = Faults {
    delay: 500us,
    jitter: (@jitter_ms - 1) * 2ms,
    loss: F64(@loss),
    duplicates: F64(@duplicates),
  }

  // Full workers make a run take time in proportion to the square of its tasks.
  queue = if @jobs().sum(job => job.needs().size) <= max_tasks_with_limit { @queue } else { none }
  Conditions { faults, probes: @probes, queue, wait: @wait.time, seed: Int(@seed) }
}
