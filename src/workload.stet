// What the user supplies: a cluster and the jobs to run on it.
import ./cluster { Cluster, SchedulerId }
import ./eligible { Eligible }
import ./silence { Silence, Silences }

// A job's id is its position in the workload's `jobs`.
pub type JobId = Int

// `number` is the task's position in its job's line, counting from 0.
pub data Task { job: JobId, number: Int, duration: Duration }

// The tasks of one job that need the same labels.
pub data Group { workers: Frozen<Eligible>, tasks: List<Task> = [] }

// Like every time in the program, `arrival` is measured from the start of the simulation.
pub data Job { name: Text, arrival: Duration, scheduler: SchedulerId, groups: List<Group> }

pub data Workload {
  cluster: Cluster,
  jobs: List<Job> = [],
  silences: Map<SchedulerId, Silences> = Map(),
}

pub fn Job.task_count(self) -> Int { @groups.sum(group => group.tasks.size) }

// Returns the silence that a scheduler is in at this time.
pub fn Workload.silence_at(self, scheduler: SchedulerId, now: Duration) -> Silence? {
  (try @silences.get(scheduler)).at(now)
}
