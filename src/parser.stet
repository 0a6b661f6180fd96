// Reads a workload from its text. README.md describes the format.
import time
import ./cluster { Cluster, Labels, Machine, SchedulerId, Slots, max_slots }
import ./count { Count }
import ./eligible { Eligible }
import ./silence { Silence, Silences }
import ./workload { Group, Job, JobId, Task, Workload }

const default_schedulers = 2
const max_workers = 100_000_000
const max_placeholders = 100_000_000  // This limits the tasks times `--probes`.

pub data Invalid { message: Text }

// Some tasks that are all alike, written as in 4x100ms:gpu,ssd.
type Batch {
  job: JobId,
  count: Count,
  duration: Duration,
  needs: Size,  // This is the position of their labels in the parser's `eligible`.
}

type Parser {
  probes: Count,
  schedulers: Count = default_schedulers,
  cluster: Cluster = Cluster(),
  jobs: List<Job> = [],
  job_names: Set<Text> = Set(),
  silences: Map<SchedulerId, List<Silence>> = Map(),
  eligible: Map<Labels, Frozen<Eligible>> = Map(),  // Jobs with the same needs share these.

  // The jobs have no tasks until every line has been read, and only these batches stand for them.
  // So a workload that's too large is refused before it takes much memory.
  batches: List<Batch> = [],
  task_count: Int = 0,
}

// `probes` only decides how many tasks are too many.
pub fn parse(text: Str, probes: Count) -> Workload {
  var parser = Parser { probes }
  for index, line in text.lines() {
    parser.read_line(without_comment(line).words().list()) catch problem {
      fail Invalid { message: "line {index + 1}: {problem.message}" }
    }
  }

  if parser.jobs.is_empty() { fail Invalid { message: "there are no jobs" } }
  parser.into_workload()
}

fn without_comment(line: Str) -> Str {
  (before, some(_)) = line.cut('#') else return line
  if before.bytes.last() is some(last) and not last.is_space() {
    fail Invalid { message: "a comment needs a space before its #" }
  }

  before
}

fn Parser.read_line(edit self, words: [Str]) {
  match words {
    [] => {}
    ["schedulers", count] => {
      @check_cluster_may_change()
      @schedulers = parse_count(count)
    }
    ["workers", amount, ..] => {
      @check_cluster_may_change()
      (count, slots) = parse_workers(amount)
      @add_workers(count, Machine { slots, labels: parse_labels(words[2..]) })
    }
    ["job", name, "at", arrival, "via", scheduler, ..] => {
      @add_job(name, parse_time(arrival), @parse_scheduler(scheduler), words[6..])
    }
    ["job", name, "at", arrival, ..] => {
      @add_job(name, parse_time(arrival), @jobs.size % @schedulers, words[4..])
    }
    ["silence", scheduler, "from", start] => @add_silence(scheduler, parse_time(start), none)
    ["silence", scheduler, "from", start, "to", end] => {
      @add_silence(scheduler, parse_time(start), parse_time(end))
    }
    ["schedulers", ..] => fail Invalid { message: "expected: schedulers COUNT" }
    ["workers", ..] => fail Invalid { message: "expected: workers COUNT[xSLOTS] [LABEL...]" }
    ["job", ..] => fail Invalid { message: "expected: job NAME at TIME [via SCHEDULER] TASKS..." }
    ["silence", ..] => fail Invalid { message: "expected: silence SCHEDULER from TIME [to TIME]" }
    else => fail Invalid { message: "a line begins with schedulers, workers, job or silence" }
  }
}

// Jobs and silences are checked against the cluster as they're read, so it mustn't change
// afterward.
fn Parser.check_cluster_may_change(self) {
  if not (@jobs.is_empty() and @silences.is_empty()) {
    fail Invalid { message: "schedulers and workers have to come first" }
  }
}

fn too_large(what: Str, limit: Int) -> Invalid {
  Invalid { message: "the run is too large: its {what} come to more than {limit.with_commas()}" }
}

fn Parser.add_workers(edit self, count: Count, machine: Machine) {
  if @cluster.size + count > max_workers { fail too_large("workers", max_workers) }
  @cluster.add_workers(count, machine)
}

fn Parser.add_job(edit self, name: Str, arrival: Duration, scheduler: SchedulerId, tasks: [Str]) {
  @add_job_name(name)
  if tasks.is_empty() { fail Invalid { message: "job {name} has no tasks" } }
  for word in tasks { @add_batch(word) }

  // This comes last, so that a line with another mistake is refused for that one.
  @check_task_limit()
  @jobs.push(Job { name, arrival, scheduler, groups: [] })
}

fn Parser.add_job_name(edit self, name: Str) {
  if name.chars.any(c => c.is_unsafe_to_print()) {
    fail Invalid { message: "a job's name can't have control characters" }
  }

  if not @job_names.add(name) {
    fail Invalid { message: "there's already a job named {name}" }
  }
}

// Adds a batch to the job that's being read.
fn Parser.add_batch(edit self, word: Str) {
  (amount, listed) = word.cut(':')
  labels: Labels = if listed is some(names) { parse_labels(names.split(',').list()) } else { [] }
  (count, duration) = match amount.cut('x') {
    (number, some(each)) => (parse_count(number), parse_time(each))
    (only, none) => (1, parse_time(only))
  }

  needs = @find_eligible(labels)
  @batches.push(Batch { job: @jobs.size, count, duration, needs })
  @task_count += count
}

// Finds the workers that have all these labels, and returns their position in `eligible`.
fn Parser.find_eligible(edit self, labels: Labels) -> Size {
  if @eligible.position(labels) is some(known) { return known }
  if @cluster.size == 0 {
    fail Invalid { message: "there are no workers before this job" }
  }

  workers = @cluster.eligible(labels)
    else fail Invalid { message: "no worker has {labels.join(" and ")}" }
  @eligible.position_or_insert(labels, Frozen.of(workers))
}

fn Parser.check_task_limit(self) {
  if @task_count > max_placeholders / @probes {
    fail too_large("tasks times --probes", max_placeholders)
  }
}

fn Parser.add_silence(edit self, scheduler: Str, start: Duration, end: Duration?) {
  id = @parse_scheduler(scheduler)
  if end is some(last) and last <= start {
    fail Invalid { message: "a silence has to end after it begins" }
  }

  @silences.get_or_insert(id, []).push(Silence { start, end })
}

fn Parser.parse_scheduler(self, word: Str) -> SchedulerId {
  if word.parse_digits(10) is some(id) and id < @schedulers { return id }
  fail Invalid { message: "{word} isn't a scheduler from 0 to {@schedulers - 1}" }
}

// Reads a number of workers and the slots that each has, written as in 100x8.
fn parse_workers(word: Str) -> (Count, Slots) {
  match word.cut('x') {
    (count, some(slots)) => (parse_count(count), parse_slots(slots))
    (count, none) => (parse_count(count), 1)
  }
}

// The labels are sorted, so that the same needs are equal however they were written.
fn parse_labels(words: [Str]) -> Labels {
  var labels = Labels()
  for word in words {
    if word.is_empty() or word.has(',') {
      fail Invalid { message: "a label can't be empty or have a comma" }
    }

    labels.push(word)
  }

  labels.sort()
  labels.dedup()
  labels
}

fn parse_count(word: Str) -> Count {
  if word.parse_digits(10) is some(number) and Count.of(number) is some(count) { return count }
  fail Invalid { message: "'{word}' isn't a count from 1 to {u32.max_value()}" }
}

fn parse_slots(word: Str) -> Slots {
  if word.parse_digits(10) is some(number) and Slots.of(number) is some(slots) { return slots }
  fail Invalid { message: "'{word}' isn't a number of slots from 1 to {max_slots}" }
}

fn parse_time(word: Str) -> Duration {
  if time.parse_duration(word) is some(duration) and duration >= 0s { return duration }
  fail Invalid { message: "'{word}' isn't a time such as 0ms, 250us or 1.5s" }
}

fn Parser.into_workload(take self) -> Workload {
  var workload = Workload { cluster: take @cluster, jobs: take @jobs }
  for batches in @batches.chunks_by(batch => batch.job) {
    workload.jobs[batches[0].job].groups = make_groups(batches, @eligible)
  }

  for id, written in @silences { workload.silences[id] = Silences(written) }
  workload
}

// Makes one job's tasks, numbered in the order of its line, and groups them by their needs.
fn make_groups(batches: [Batch], eligible: Map<Labels, Frozen<Eligible>>) -> List<Group> {
  var groups = List<Group>(), positions = Map<Size, Int>(), first = 0
  for Batch { job, count, duration, needs } in batches {
    at = positions.get_or_insert(needs, groups.size)
    if at == groups.size { groups.push(Group { workers: eligible.value_at(needs) }) }
    tasks = List.filled_by(count, offset => Task { job, number: first + offset, duration })
    groups[at].tasks.append(tasks)
    first += count
  }

  groups.shrink_to_fit()  // Spare room would add up over many small jobs.
  groups
}
