// Reads a workload from its text. README.md describes the format.
import time
import ./cluster { Labels, Machine, SchedulerId, Slots, max_slots }
import ./count { Count }
import ./eligible { Eligible }
import ./silence { Silence, Silences }
import ./workload { Group, Job, Task, Workload }

const max_workers = 100_000_000
const max_placeholders = 100_000_000  // This limits the tasks times `--probes`.

pub data Invalid { message: Text }

// Tasks that have yet to be added to a job's group. They differ from the first only in their
// numbers.
type Pending { group: Int, first: Task, count: Count }

type Parser {
  probes: Count,
  workload: Workload = Workload {},
  job_names: Set<Text> = Set(),
  silences: Map<SchedulerId, List<Silence>> = Map(),
  eligible: Map<Labels, Frozen<Eligible>> = Map(),  // Jobs with the same needs share these.
  task_count: Int = 0,

  // No task is made until the whole workload is known to be within the limits.
  pending: List<Pending> = [],
}

// `probes` only decides how many tasks are too many.
pub fn parse(text: Str, probes: Count) -> Workload {
  var parser = Parser { probes }
  for index, line in text.lines() {
    parser.read_line(without_comment(line).words().list()) catch problem {
      fail Invalid { message: "line {index + 1}: {problem.message}" }
    }
  }

  if parser.workload.jobs.is_empty() { fail Invalid { message: "there are no jobs" } }
  for id, written in parser.silences { parser.workload.silences[id] = Silences(written) }
  for Pending { group, first, count } in parser.pending {
    tasks = List.filled_by(count, at => Task { ..first, number: first.number + at })
    parser.workload.jobs[first.job].groups[group].tasks.append(tasks)
  }

  parser.workload
}

fn without_comment(line: Str) -> Str {
  (before, some(_)) = line.cut('#') else return line
  if before.bytes.last() is some(last) and not last.is_space() {
    fail Invalid { message: "a comment needs a space before its #" }
  }

  before
}

fn Parser.read_line(edit self, words: [Str]) {
  match words {
    [] => {}
    ["schedulers", count] => {
      @check_cluster_may_change()
      @workload.schedulers = parse_count(count)
    }
    ["workers", amount, ..] => {
      @check_cluster_may_change()
      (count, slots) = parse_workers(amount)
      @add_workers(count, Machine { slots, labels: parse_labels(words[2..]) })
    }
    ["job", name, "at", arrival, "via", scheduler, ..] => {
      @add_job(name, parse_time(arrival), @parse_scheduler(scheduler), words[6..])
    }
    ["job", name, "at", arrival, ..] => {
      @add_job(name, parse_time(arrival), @workload.jobs.size % @workload.schedulers, words[4..])
    }
    ["silence", scheduler, "from", start] => @add_silence(scheduler, parse_time(start), none)
    ["silence", scheduler, "from", start, "to", end] => {
      @add_silence(scheduler, parse_time(start), parse_time(end))
    }
    ["schedulers", ..] => fail Invalid { message: "expected: schedulers COUNT" }
    ["workers", ..] => fail Invalid { message: "expected: workers COUNT[xSLOTS] [LABEL...]" }
    ["job", ..] => fail Invalid { message: "expected: job NAME at TIME [via SCHEDULER] TASKS..." }
    ["silence", ..] => fail Invalid { message: "expected: silence SCHEDULER from TIME [to TIME]" }
    else => fail Invalid { message: "a line begins with schedulers, workers, job or silence" }
  }
}

// Jobs and silences are checked against the cluster as they're read, so it mustn't change
// afterward.
fn Parser.check_cluster_may_change(self) {
  if not (@workload.jobs.is_empty() and @silences.is_empty()) {
    fail Invalid { message: "schedulers and workers have to come first" }
  }
}

fn too_large(what: Str, limit: Int) -> Invalid {
  Invalid { message: "the run is too large: its {what} come to more than {limit.with_commas()}" }
}

fn Parser.add_workers(edit self, count: Count, machine: Machine) {
  if @workload.cluster.size + count > max_workers { fail too_large("workers", max_workers) }
  @workload.cluster.add_workers(count, machine)
}

fn Parser.add_job(edit self, name: Str, arrival: Duration, scheduler: SchedulerId, batches: [Str]) {
  if name.chars.any(c => c.is_unsafe_to_print()) {
    fail Invalid { message: "a job's name can't have control characters" }
  }

  if not @job_names.add(name) {
    fail Invalid { message: "there's already a job named {name}" }
  }

  if batches.is_empty() { fail Invalid { message: "job {name} has no tasks" } }

  job = @workload.jobs.size
  var groups = Map<Labels, Group>(), next_number = 0
  for word in batches {
    batch = parse_batch(word)
    group = groups.position_or_insert(batch.needs, Group { workers: @workers_with(batch.needs) })
    first = Task { job, number: next_number, duration: batch.duration }
    @pending.push(Pending { group, first, count: batch.count })
    next_number += batch.count
  }

  @task_count += next_number
  if @task_count > max_placeholders / @probes {
    fail too_large("tasks times --probes", max_placeholders)
  }

  @workload.jobs.push(Job { name, arrival, scheduler, groups: groups.values() })
}

fn Parser.add_silence(edit self, scheduler: Str, start: Duration, end: Duration?) {
  id = @parse_scheduler(scheduler)
  if end is some(last) and last <= start {
    fail Invalid { message: "a silence has to end after it begins" }
  }

  @silences.get_or_insert(id, []).push(Silence { start, end })
}

fn Parser.workers_with(edit self, needs: Labels) -> Frozen<Eligible> {
  if @eligible.get(needs) is some(known) { return known }
  if @workload.cluster.size == 0 {
    fail Invalid { message: "there are no workers before this job" }
  }

  found = @workload.cluster.eligible(needs)
    else fail Invalid { message: "no worker has {needs.join(" and ")}" }
  workers = Frozen.of(found)
  @eligible[needs] = workers
  workers
}

fn Parser.parse_scheduler(self, word: Str) -> SchedulerId {
  if word.parse_digits(10) is some(id) and id < @workload.schedulers { return id }
  fail Invalid { message: "{word} isn't a scheduler from 0 to {@workload.schedulers - 1}" }
}

// Reads a number of workers and the slots that each has, written as in 100x8.
fn parse_workers(word: Str) -> (Count, Slots) {
  match word.cut('x') {
    (count, some(slots)) => (parse_count(count), parse_slots(slots))
    (count, none) => (parse_count(count), 1)
  }
}

// Some tasks that are all alike, written as in 4x100ms:gpu,ssd.
type Batch { count: Count, duration: Duration, needs: Labels }

fn parse_batch(word: Str) -> Batch {
  (amount, labels) = word.cut(':')
  needs: Labels = if labels is some(listed) { parse_labels(listed.split(',').list()) } else { [] }
  match amount.cut('x') {
    (count, some(each)) => Batch { count: parse_count(count), duration: parse_time(each), needs }
    (only, none) => Batch { count: 1, duration: parse_time(only), needs }
  }
}

// The labels are sorted, so that the same needs are equal however they were written.
fn parse_labels(words: [Str]) -> Labels {
  var labels = Labels()
  for word in words {
    if word.is_empty() or word.has(',') {
      fail Invalid { message: "a label can't be empty or have a comma" }
    }

    labels.push(word)
  }

  labels.sort()
  labels.dedup()
  labels
}

fn parse_count(word: Str) -> Count {
  if word.parse_digits(10) is some(number) and Count.of(number) is some(count) { return count }
  fail Invalid { message: "'{word}' isn't a count from 1 to {u32.max_value()}" }
}

fn parse_slots(word: Str) -> Slots {
  if word.parse_digits(10) is some(number) and Slots.of(number) is some(slots) { return slots }
  fail Invalid { message: "'{word}' isn't a number of slots from 1 to {max_slots}" }
}

fn parse_time(word: Str) -> Duration {
  if time.parse_duration(word) is some(duration) and duration >= 0s { return duration }
  fail Invalid { message: "'{word}' isn't a time such as 0ms, 250us or 1.5s" }
}
