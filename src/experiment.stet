// What the two ways of placing tasks have in common: the conditions of a run, and how it's scored.
import random { Rng }
import ./cluster { SchedulerId }
import ./count { Count }
import ./network { Faults, Network, Span }
import ./protocol { Timing }
import ./workload { Task, Workload }

pub data Conditions {
  faults: Faults,
  probes: Count,
  queue: Count? = none,  // This limits each worker's queue, for each of its slots.
  wait: Duration,
  seed: Int,
  until: Span? = none,
}

// A node waits a little longer than any round trip, so it only retries after a real loss.
pub fn Conditions.timing(self) -> Timing {
  claim result.wait == @wait
  claim result.retry == (@faults.delay + @faults.jitter) * 2 + 1ms

  Timing { retry: @faults.slowest_round_trip() + 1ms, wait: @wait }
}

pub fn Conditions.network<E>(self) -> Network<E> { Network.new(@faults, random.stream(@seed, 0)) }

// Each scheduler has its own stream, or they'd all sample the same workers. Stream 0 is the
// network's.
pub fn Conditions.rng_for(self, scheduler: SchedulerId) -> Rng {
  random.stream(@seed, 1 + scheduler)
}

pub data JobScore {
  arrival: Duration,
  tasks_left: Size,
  completion: Duration? = none,  // This is the time from its arrival until its last task ended.
}

// The simulator's own view of the jobs, which no node can see.
pub type Score { pub readonly jobs: List<JobScore> }

pub fn Score.new(workload: Workload) -> Score {
  Score {
    jobs: workload.jobs.map(job => JobScore { arrival: job.arrival, tasks_left: job.task_count() }),
  }
}

pub fn Score.finish(edit self, task: Task, now: Duration) {
  edit job = @jobs[task.job]
  job.tasks_left -= 1
  if job.tasks_left == 0 { job.completion = now - job.arrival }
}

pub fn Score.completions(self) -> List<Duration?> { @jobs.map(job => job.completion) }
