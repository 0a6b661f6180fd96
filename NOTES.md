# Notes

## Open questions about the spec
- **Is "the most restricted eligible task" chosen from one job, or from all of a scheduler's jobs?** A placeholder is left for one job, so its callback chooses among that job's tasks. Otherwise a stream of constrained jobs could starve an older one.
- **What makes a task more restricted?** Fewer workers can run it, however many labels it names.
- **What becomes of a task whose hand-over is lost until the worker stops waiting?** The worker says that it gave up, and only then is the task offered to others. A stale copy of the callback still gets the same task, which the worker ignores.
- **Is the fixed wait for each placeholder, or for each scheduler?** For each scheduler. After one wait, a worker passes over all of that scheduler's placeholders until the scheduler answers its report that it gave up. Before that wait, it may still be waiting for answers that were sent just before the silence, for up to the time that a message takes.
- **Should a worker ever stop trying to reach a silent scheduler?** It doesn't, so a silence of hours is slow to simulate, and its reports swamp the count of messages. Backing off without a limit would be quick, but a worker could then miss the scheduler's return for as long again.
- **How large may a workload be?** The spec gives no size, so none is refused. README.md lists what makes a run slow or too large. Indexes would speed up a job with tens of thousands of different constraints, or a worker with that many schedulers, but would complicate the nodes' rules.

## Rules that must always hold
1. A repeated callback gets the same task, and never uses up a second one.
2. A task only goes to a worker that meets its constraints.
3. A worker is given the most restricted of the job's waiting tasks that it can run.
4. A silent scheduler can't block a worker beyond a fixed wait.
5. No task runs twice, and a worker runs one task at a time.
6. No task is stranded: lost placeholders are replaced, so every job finishes unless its scheduler is gone for good.
7. Leftover placeholders are canceled, and a canceled one is never given a task.
8. Schedulers choose workers independently of each other.
9. Both columns of the report come from the same workload and options, and cover the same time.

## Other rules
- Among equally restricted tasks, those whose labels appear first in the job's line go first, and tasks with the same labels go in order.
- Placeholders for tasks with the same labels go to different workers, until every eligible worker has one. A replacement goes to any eligible worker.
- A worker serves placeholders in the order that they arrived. Those that it passes over keep their places.
- A node retries 1ms after the slowest possible round trip. A worker repeats a report that it gave up at doubling intervals, up to 16 times that long, so it may take that long to notice that a scheduler is back. It also repeats it whenever that scheduler sends it anything else.
- A silent scheduler is paused, and forgets nothing. Silences that touch or overlap count as one. Jobs that arrive meanwhile start when it's back, in the order that they arrived, and the delay counts toward their times. No other scheduler takes them over.
- Once a scheduler is gone for good, workers' regular reports to it are left out of the run, and so aren't traced or counted.
- Workers never fail.
- A task that no single worker can run is refused when the workload is read, and so are two jobs with the same name.
- Times are rounded down to a microsecond. A run fails if anything, even an alarm that's no longer needed, falls past the clock's end at about 36,000 years. A count is at most 4,294,967,295.
- The summary's times only cover the jobs that finished both ways. A median or a percentile is the nearest rank, so it's always some job's time.
