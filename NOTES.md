# Notes

## Open questions about the spec
None.

## Rules that must always hold
1. A repeated callback gets the same task, and never uses up a second one.
2. A task only goes to a worker that meets its constraints.
3. A worker is given the most restricted of the job's waiting tasks that it can run.
4. A silent scheduler costs a worker one fixed wait, however many slots or placeholders it has. Before that wait, the worker may still be waiting for answers that were sent just before the silence, for up to the time that a message takes.
5. No task runs twice, and a worker's running tasks and outstanding callbacks together never exceed its slots.
6. No task is stranded: lost placeholders are replaced, so every job finishes unless its scheduler is gone for good.
7. Leftover placeholders are canceled, and a canceled one is never given a task.
8. Schedulers choose workers independently of each other.
9. Both columns of the report come from the same workload and options, and cover the same time.
10. In either column, no slot is free while its worker has something queued that it could serve.
11. A worker turns a placeholder away only when it's full, and never drops one that it has accepted to make room.
12. Without `--queue`, one-slot workers give exactly the output that they gave before there was that option, for every seed.

## Other rules
- A worker has from 1 to 1024 slots, which share its one queue and its one number.
- A placeholder is left for one job, so its callback chooses among that job's tasks.
- A task is more restricted when fewer slots in all can run it, whether or not they're busy, and however many labels it names.
- Among equally restricted tasks, those whose labels appear first in the job's line go first, and tasks with the same labels go in order.
- Placeholders for tasks with the same labels are drawn for different eligible slots, until every such slot has one, and then the draw starts again. A replacement is drawn evenly from all eligible slots. Any slot of its worker may serve a placeholder.
- A worker serves placeholders in the order that they arrived. Those that it passes over keep their places.
- With `--queue N`, a worker is full while it has at least N placeholders for each of its slots waiting their turn. One that's canceled or called back about takes no room, and one that's passed over takes none from another scheduler.
- A full worker turns away any placeholder that's new to it. It sends nothing, not even a prompted report, and remembers nothing, so a second copy is judged afresh. The message isn't counted as lost. A placeholder that it knows, even just from a cancel, is answered whether or not it's full.
- Each callback is repeated and timed separately. It holds its slot until it's canceled or given up, or its task ends.
- When a callback's wait runs out, the worker gives up all its outstanding callbacks to that scheduler, reports each, oldest first, and then refills the freed slots. It passes over that scheduler's placeholders until all of those reports are answered.
- A task whose hand-over is lost is only offered to others once its worker says that it gave up. A stale copy of the callback still gets the same task, which the worker ignores.
- A node retries 1ms after the slowest possible round trip. A worker repeats each report that it gave up at doubling intervals, up to 16 times that long, so it may take that long to notice that a scheduler is back. It never stops trying.
- An answer to any of the reports that were given up together prompts no report, even if it's a second copy. Any other message from that scheduler that isn't turned away, even an answer to an earlier wait's report, prompts only the oldest unanswered one. The rest wait for their regular repeats.
- Random placement draws an eligible slot evenly for each task. That slot's worker starts its tasks in the order that they reached it, each as soon as any slot is free.
- A silent scheduler is paused, and forgets nothing. Silences that touch or overlap count as one. Jobs that arrive meanwhile start when it's back, in the order that they arrived, and the delay counts toward their times. No other scheduler takes them over.
- Once a scheduler is gone for good, workers' regular reports to it are left out of the run, and so aren't traced or counted.
- Workers never fail.
- A line that passes a limit on size, and has another mistake too, is refused for that mistake.
- The slow cases that README.md lists may stay slow. Slots make a run about as long as that many one-slot workers would, except in those cases.
- A task that no single worker can run is refused when the workload is read, and so are two jobs with the same name.
- The white space before a comment is what separates words: a space, a tab, a carriage return or a form feed. A no-break space is part of a word.
- Times are rounded down to a microsecond. A run fails if anything, even an alarm that's no longer needed, falls past the clock's end at about 36,000 years. A count is at most 4,294,967,295.
- The summary's times only cover the jobs that finished both ways. A median or a percentile is the nearest rank, so it's always some job's time.
