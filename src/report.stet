// Words the comparison between late binding and random placement.
import unicode { Align }
import ./network { Traffic }
import ./workload { Job }

// How one way of placing tasks did. It has a completion time for each job that finished.
pub data Outcome { completions: List<Duration?>, traffic: Traffic }

pub fn milliseconds(time: Duration) -> Text {
  require time >= 0s

  "{time.micros() / 1000}.{(time.micros() % 1000).zero_pad(3)}"
}

pub fn each_job(jobs: [Job], late: Outcome, random: Outcome) -> Text {
  var rows: List<List<Text>> = [
    ["job", "tasks", "arrival ms", "longest task ms", "late binding ms", "random ms"],
  ]
  for id, job in jobs {
    rows.push([
      job.name,
      "{job.task_count()}",
      milliseconds(job.arrival),
      milliseconds(longest_task(job)),
      completion(late.completions[id]),
      completion(random.completions[id]),
    ])
  }

  format_table(rows)
}

// Only the jobs that finished both ways are compared, so that neither gains by leaving one out.
pub fn summary(late: Outcome, random: Outcome) -> Text {
  var late_times = List<Duration>(), random_times = List<Duration>()
  for id, late_time in late.completions {
    if (late_time, random.completions[id]) is (some(a), some(b)) {
      late_times.push(a)
      random_times.push(b)
    }
  }

  late_times.sort()
  random_times.sort()
  var rows: List<List<Text>> = [["", "late binding", "random"]]
  rows.push(row("jobs finished", late, random, outcome => {
    "{outcome.completions.count(time => time is not none)} of {outcome.completions.size}"
  }))

  if not late_times.is_empty() {
    rows.push(row("mean ms", late_times, random_times, times => milliseconds(mean(times))))
    for (title, percent) in [("median ms", 50), ("95th percentile ms", 95), ("slowest ms", 100)] {
      rows.push(
        row(title, late_times, random_times, times => milliseconds(percentile(times, percent)))
      )
    }
  }

  rows.push(row("messages sent", late, random, outcome => "{outcome.traffic.sent}"))
  rows.push(row("messages lost", late, random, outcome => "{outcome.traffic.lost}"))
  rows.push(row("messages repeated", late, random, outcome => "{outcome.traffic.duplicated}"))
  var text = format_table(rows)
  if 0 < late_times.size < late.completions.size {
    text += "The times only cover the {late_times.size.with_noun("job", "jobs")} that finished both ways.\n"
  }

  text
}

fn row<T>(title: Str, late: T, random: T, cell: fn(T) -> Text) -> List<Text> {
  [title, cell(late), cell(random)]
}

fn format_table(rows: [List<Text>]) -> Text {
  unicode.format_table(rows, [Align.left] + List.filled(rows[0].size - 1, Align.right))
}

fn completion(time: Duration?) -> Text {
  if time is some(taken) { milliseconds(taken) } else { "unfinished" }
}

fn longest_task(job: Job) -> Duration {
  var longest = 0s
  for group in job.groups {
    for task in group.tasks { longest = max(longest, task.duration) }
  }

  longest
}

fn mean(times: [Duration]) -> Duration {
  Int(times.sum(time => i128(time.micros())) / times.size) * 1us
}

// Returns the shortest of the sorted times that at least this share of them are within.
fn percentile(times: [Duration], percent: Int) -> Duration {
  times[(times.size * percent).ceil_div(100) - 1]
}
