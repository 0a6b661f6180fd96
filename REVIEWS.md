# Reviews

## 2027-01-07, at a21e38d
**No bug found.** Below, `;` separates a workload's lines.

### What I tried
- About 43,000 random runs of the built program, judged from their traces by a separate checker. They mixed labels, 1 to 64 slots, `--queue`, silences, tasks and delays of no length, the shortest allowed waits, up to 50% loss and 100% repeats. Every job finished unless its scheduler was gone, tasks ran once in a free slot that suited them, repeated callbacks got the same task, and no grant skipped a more restricted task that had never been granted. No wait overran, the report matched the trace, and `--queue` never changed the random column.
- 3,000 one-slot runs without `--queue`, whose output and traces matched the build from before that option.
- The edges of the options and of the clock, odd names, labels and times, CRLF, a folder as input, a full disk, and the program piped into itself.
- A million tasks in one job and in 10,000, on several shapes of cluster, with up to 40% loss.
- Starting another flood of reports, with up to 1024 slots, 100% repeats, short waits and wide jitter. There was none.

### For the owner to decide
Each of these follows a ticket or a gap that README.md or NOTES.md names, but could hurt a user.
1. **With `--queue`, a tiny workload can take gigabytes.** `workers 1; job a at 0s 4x1h` with `--queue 1` takes 16 seconds and 2.4 GB, against 13 MB without it. The ticket allows slow runs, but says nothing of memory, which grows for as long as the worker stays full.
2. **Loss alone slows a big worker's jobs sharply.** One unlucky callback makes the whole machine pass over a healthy scheduler. With `--loss 30`, `job a at 0s 20000x10ms` takes 392 simulated ms on `workers 1024`, and 4,757 on `workers 1x1024`, where random placement takes 201. At 1% loss, both clusters take 234. That follows the rule in the ticket for slots, but a user may blame late binding itself.
3. **A queue can reach its limit times the number of schedulers** (the open question in NOTES.md). With `--queue 1` and one one-slot worker, five schedulers that went silent in turn left five placeholders waiting. I'd keep this rule, since the ticket's wording would let a silent scheduler block a worker for good.
4. **With `--queue`, a worker can stay idle for a while after its fixed wait.** A silent scheduler's placeholders take room until the wait runs out, and what they keep out only comes back when it's replaced. Take `workers 1; job a at 0s 10ms; job b at 9ms 10ms; silence 0 from 1ms`, with `--delay 4ms --jitter 0s --loss 0 --duplicates 0`. The wait ends at 14ms. The worker calls back about b at once without a limit, and at 22ms with `--queue 1`.
5. **A `#` starts a comment even inside a word.** `workers 1 c; workers 1 c# gpu; job a at 0s 10ms:c# 5x1s` runs without warning, as one task that needs `c`.
6. **Nothing warns of a run that's too large or too slow.** `workers 1; job a at 0s 10ms` with `--loss 99` had taken 1.6 GB when I stopped it after 100 seconds. A job of `4294967295x1ms` stops with the runtime's out-of-memory report and exit code 102 (tried with 16 GB of address space). A million tasks in a single job take 22 seconds and 1 GB, about twice README.md's figure, which fits many small jobs.
