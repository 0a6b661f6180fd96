import ./samples { Kind, Sample, ids_of, workload_of }

const sample = """
  # Three plain workers, and one with a GPU.
  schedulers 3
  workers 3
  workers 1 ssd gpu

  job first at 0ms 2x100ms 1.5s:gpu,ssd 50us 1s:ssd,gpu,gpu  # five tasks
  job second at 20ms via 2 10ms
  job third at 5ms 10ms
  job fourth at 5ms 10ms
  silence 1 from 10ms to 30ms
  silence 1 from 20ms to 40ms
  silence 2 from 1s
  silence 2 from 0s to 2s
  """

test "a job's tasks are numbered in order, and grouped by what they need" {
  job = workload_of(sample).jobs[0]
  expect job.name == "first" and job.task_count() == 5
  expect job.groups.map(group => ids_of(group.workers)) == [[0, 1, 2, 3], [3]]
  expect job.groups[0].tasks.map(task => (task.number, task.duration))
    == [(0, 100ms), (1, 100ms), (3, 50us)]
  expect job.groups[1].tasks.map(task => (task.number, task.duration)) == [(2, 1.5s), (4, 1s)]
}

// The proofs take these groups as given, so this is what ties them to the user's labels.
test "each task is read once, into the group of workers that have its labels" (generated: Sample) {
  work = workload_of(generated.text())
  workers = generated.workers()
  expect work.jobs.size == generated.jobs().size
  for id, written in generated.jobs() {
    job = work.jobs[id]
    expect (job.arrival, job.scheduler) == (written.arrival_ms * 1ms, generated.scheduler_of(id))

    needs = written.needs()
    durations = written.durations()
    var tasks = Map<Kind, List<Task>>()
    for number, kind in needs {
      tasks.get_or_insert(kind, []).push(Task { job: id, number, duration: durations[number] })
    }

    expect job.groups.map(group => group.tasks) == tasks.values()
    for at, kind in tasks.keys() {
      suited =
        List.filled_by(workers.size, worker => worker).filter(worker => workers[worker].meets(kind))
      expect ids_of(job.groups[at].workers) == suited
    }
  }
}

test "there are two schedulers unless the workload says otherwise" {
  text = "workers 1\njob a at 0s 1s\njob b at 0s 1s\njob c at 0s 1s"
  expect workload_of(text).jobs.map(job => job.scheduler) == [0, 1, 0]
}

test "times are rounded down to a microsecond, and a count has 32 bits" {
  expect workload_of("workers 1\njob a at 1.9us 1s").jobs[0].arrival == 1us
  expect workload_of(
    "schedulers 4294967295\nworkers 1\njob a at 0s via 4294967294 1s"
  ).jobs[0].scheduler == 4294967294
  expect complaint("schedulers 4294967296")
    == "line 1: '4294967296' isn't a count from 1 to 4294967295"
}

test "jobs go to the schedulers in turn, unless they name one" {
  expect workload_of(sample).jobs.map(job => (job.scheduler, job.arrival))
    == [(0, 0ms), (2, 20ms), (2, 5ms), (0, 5ms)]
}

test "a silence includes its start and not its end" {
  work = workload_of(sample)
  expect work.silence_at(0, 10ms) is none and work.silence_at(1, 9ms) is none
  expect work.silence_at(1, 10ms) == Silence { start: 10ms, end: 40ms }
  expect work.silence_at(1, 20ms) == Silence { start: 10ms, end: 40ms }
  expect work.silence_at(1, 40ms) is none
  expect work.silence_at(2, 1s) == Silence { start: 0s, end: none }
}

fn complaint(text: Str) -> Text {
  _ = workload_of(text) catch problem { return problem.message }
  "accepted"
}

fn complaint_about(line: Str) -> Text { complaint("workers 1 gpu\nworkers 1 ssd\n{line}") }

test "a mistake is reported with its line" {
  expect complaint("") == "there are no jobs"
  expect complaint("job a at 0s 1s") == "line 1: there are no workers before this job"
  expect complaint("workers 0") == "line 1: '0' isn't a count from 1 to 4294967295"
  expect complaint("workers") == "line 1: expected: workers COUNT[xSLOTS] [LABEL...]"
  expect complaint("workers 1 gpu,ssd") == "line 1: a label can't be empty or have a comma"
  expect complaint("schedulers 1 2") == "line 1: expected: schedulers COUNT"
  expect complaint("task a") == "line 1: a line begins with schedulers, workers, job or silence"
  expect complaint_about("job a 1s")
    == "line 3: expected: job NAME at TIME [via SCHEDULER] TASKS..."
  expect complaint_about("job a at 0s") == "line 3: job a has no tasks"
  expect complaint_about("job a at -1s 1s")
    == "line 3: '-1s' isn't a time such as 0ms, 250us or 1.5s"
  expect complaint_about("job a at 0s 100")
    == "line 3: '100' isn't a time such as 0ms, 250us or 1.5s"
  expect complaint_about("job a at 0s x1s") == "line 3: '' isn't a count from 1 to 4294967295"
  expect complaint_about("job a at 0s via 2 1s") == "line 3: 2 isn't a scheduler from 0 to 1"
  expect complaint_about("job a at 0s 1s:") == "line 3: a label can't be empty or have a comma"
  expect complaint_about("job a\u{1b} at 0s 1s")
    == "line 3: a job's name can't have control characters"
  expect complaint_about("job a at 0s 1s\njob a at 0s 1s")
    == "line 4: there's already a job named a"
  expect complaint_about("job a at 0s 1s\nworkers 1")
    == "line 4: schedulers and workers have to come first"
  expect complaint_about("silence 1 from 0s\nschedulers 1")
    == "line 4: schedulers and workers have to come first"
  expect complaint_about("silence 1") == "line 3: expected: silence SCHEDULER from TIME [to TIME]"
  expect complaint_about("silence 2 from 0s") == "line 3: 2 isn't a scheduler from 0 to 1"
  expect complaint_about("silence 1 from 1s to 1s")
    == "line 3: a silence has to end after it begins"
}

test "a worker has from 1 to 1024 slots, and one if its line doesn't say" {
  work = workload_of("workers 2x8 gpu\nworkers 1\nworkers 1x1\nworkers 1x1024\njob a at 0s 1s:gpu")
  expect work.cluster.slots_of_each() == [8, 8, 1, 1, 1024]
  expect ids_of(work.jobs[0].groups[0].workers) == [0, 1]
  for slots in ["0", "", "3x4", "1025", "-1", "+2", "1.5", "99999999999999999999"] {
    expect complaint_about("workers 2x{slots}")
      == "line 3: '{slots}' isn't a number of slots from 1 to 1024"
  }

  for count in ["", "0"] {
    expect complaint_about("workers {count}x8")
      == "line 3: '{count}' isn't a count from 1 to 4294967295"
  }
}

test "a task that no single worker can run is refused" {
  expect complaint_about("job a at 0s 1s:ssd,gpu") == "line 3: no worker has gpu and ssd"
}

test "damaged input is read or refused, and never causes a panic" (position: u16, byte: u8?) {
  var input = copy sample.bytes
  at = Int(position) % input.size
  if byte is some(other) { input[at] = other } else { input.truncate(at) }
  _ = complaint(input.utf8_lossy())
}

table Piece      | text: Str {
  task           | " 1s:c"
  letter         | "é"
  hash           | "#"
  space          | " "
  tab            | "\t"
  form_feed      | "\u{c}"
  no_break_space | "\u{a0}"
}

// Only whole words can be left out, from one that begins with a #.
test "a comment never takes part of a word" (pieces: List<Piece>) {
  line = "job a at 0s 1s:c" + pieces.map(piece => piece.text).join("")
  words = line.words().list()
  first = words.find_where(word => word.has('#')) else return
  written = "workers 1 c\n{line}"
  meant = "workers 1 c\n{words[..first].join(" ")}"
  if not words[first].starts_with("#") {
    expect complaint(written) == "line 2: a comment needs a space before its #"
    return
  }

  expect complaint(written) == complaint(meant)
  if complaint(meant) == "accepted" { expect workload_of(written).jobs == workload_of(meant).jobs }
}
