// What schedulers and workers say to each other.
import ./cluster { SchedulerId, WorkerId }
import ./workload { JobId }

// A place in one worker's queue for some task of one job. `number` tells the job's apart.
pub data Placeholder { scheduler: SchedulerId, job: JobId, number: Int, worker: WorkerId }
