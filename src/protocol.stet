// What schedulers and workers say to each other. Every message is about one placeholder, which
// names both ends. Any message may be lost, repeated or overtaken.
import ./cluster { SchedulerId, WorkerId }
import ./workload { JobId, Task }

// A place in one worker's queue for some task of one job. A job numbers its placeholders from 0.
pub data Placeholder { scheduler: SchedulerId, job: JobId, number: Int, worker: WorkerId }

pub type ToWorker =
  | reserve      // Queue this placeholder.
  | grant(Task)  // This answers a callback.
  | cancel       // It will never get a task. This can answer a callback too.
  | noted        // Your report that you `gave_up` has arrived.

pub type ToScheduler =
  | queued    // Your `reserve` has arrived.
  | callback  // I've reached this placeholder, and I'm ready for a task.
  | gave_up   // I stopped waiting for an answer, and will never run a task for this placeholder.

pub data Timing {
  retry: Duration,  // A message with no reply after this long is taken to be lost.
  wait: Duration,   // This is the fixed wait, after which a worker gives up on a callback.
}
