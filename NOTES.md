# Notes

## Open questions about the spec
None.

## Rules that must always hold
1. A repeated callback gets the same task, and never uses up a second one.
2. A task only goes to a worker that meets its constraints.
3. A worker is given the most restricted of the job's waiting tasks that it can run.
4. A silent scheduler costs a worker one fixed wait, however many slots or placeholders it has. Before that wait, the worker may still be waiting for answers that were sent just before the silence, for up to the time that a message takes.
5. No task runs twice, and a worker's running tasks and outstanding callbacks together never exceed its slots.
6. No task is stranded: lost placeholders are replaced, so every job finishes unless its scheduler is gone for good.
7. Leftover placeholders are canceled, and a canceled one is never given a task.
8. Schedulers choose workers independently of each other.
9. Both columns of the results come from the same workload and options, and cover the same time.
10. In either column, no slot is free while its worker has something queued that it could serve.
11. A worker turns a placeholder away only when it's full, and never drops one that it has accepted to make room.

## Other rules
These are the rules that neither SPEC.md nor README.md gives.

### Reading a workload
- A task that no single worker can run is refused, and so are two jobs with the same name.
- A line that passes a limit on size, and has another mistake too, is refused for that mistake.
- White space, between words or before a comment, is a space, a tab, a carriage return or a form feed. A no-break space is part of a word.
- Times are rounded down to a microsecond, and a count is at most 4,294,967,295.

### Placing tasks
- How restricted a task is doesn't depend on which slots are busy, or on how many labels it names.
- A job's tasks with the same labels share one draw of slots for their placeholders. A replacement is drawn afresh from all eligible slots. Any slot of the chosen worker may serve a placeholder.

### Lost messages and silences
- A node retries 1ms after the slowest possible round trip.
- Each callback is repeated and timed separately. It holds its slot until it's canceled or given up, or its task ends.
- A worker that gives up sends its reports before it refills the freed slots. It repeats each report at doubling intervals, up to 16 times the first, so it may take that long to notice that a scheduler is back. Once a scheduler is gone for good, those repeats are left out of the run, and so aren't traced or counted.
- Nothing but its worker's report frees a granted task for others. Even after that, a stale copy of the callback gets the same task, which the worker ignores.
- Placeholders that a worker passes over keep their places in its queue.
- A silent scheduler is paused, and forgets nothing. No other scheduler takes over its jobs.
- Workers never fail.

### Runs and results
- The summary's times only cover the jobs that finished both ways. A median or a percentile is the nearest rank, so it's always some job's time.
- A run fails if anything, even an alarm that's no longer needed, falls past the clock's end at about 36,000 years.
- Slots make a run about as long as that many one-slot workers would, except in the slow cases that README.md lists, which may stay slow.
