# Reviews

## 2027-01-07, at a21e38d
**No bug found.** Below, `;` separates a workload's lines.

### What I tried
- About 43,000 random runs of the built program, judged from their traces by a separate checker. They mixed labels, 1 to 64 slots, `--queue`, silences, tasks and delays of no length, the shortest allowed waits, up to 50% loss and 100% repeats. Every job finished unless its scheduler was gone, tasks ran once in a free slot that suited them, repeated callbacks got the same task, and no grant skipped a more restricted task that had never been granted. No wait overran, the report matched the trace, and `--queue` never changed the random column.
- 3,000 one-slot runs without `--queue`, whose output and traces matched the build from before that option.
- The edges of the options and of the clock, odd names, labels and times, CRLF, a folder as input, a full disk, and the program piped into itself.
- A million tasks in one job and in 10,000, on several shapes of cluster, with up to 40% loss.
- Starting another flood of reports, with up to 1024 slots, 100% repeats, short waits and wide jitter. There was none.

### For the owner to decide
Each of these follows a ticket or a gap that README.md or NOTES.md names, but could hurt a user.
1. **With `--queue`, a tiny workload can take gigabytes.** `workers 1; job a at 0s 4x1h` with `--queue 1` takes 16 seconds and 2.4 GB, against 13 MB without it. The ticket allows slow runs, but says nothing of memory, which grows for as long as the worker stays full.
2. **Loss alone slows a big worker's jobs sharply.** One unlucky callback makes the whole machine pass over a healthy scheduler. With `--loss 30`, `job a at 0s 20000x10ms` takes 392 simulated ms on `workers 1024`, and 4,757 on `workers 1x1024`, where random placement takes 201. At 1% loss, both clusters take 234. That follows the rule in the ticket for slots, but a user may blame late binding itself.
3. **A queue can reach its limit times the number of schedulers** (the open question in NOTES.md). With `--queue 1` and one one-slot worker, five schedulers that went silent in turn left five placeholders waiting. I'd keep this rule, since the ticket's wording would let a silent scheduler block a worker for good.
4. **With `--queue`, a worker can stay idle for a while after its fixed wait.** A silent scheduler's placeholders take room until the wait runs out, and what they keep out only comes back when it's replaced. Take `workers 1; job a at 0s 10ms; job b at 9ms 10ms; silence 0 from 1ms`, with `--delay 4ms --jitter 0s --loss 0 --duplicates 0`. The wait ends at 14ms. The worker calls back about b at once without a limit, and at 22ms with `--queue 1`.
5. **A `#` starts a comment even inside a word.** `workers 1 c; workers 1 c# gpu; job a at 0s 10ms:c# 5x1s` runs without warning, as one task that needs `c`.
6. **Nothing warns of a run that's too large or too slow.** `workers 1; job a at 0s 10ms` with `--loss 99` had taken 1.6 GB when I stopped it after 100 seconds. A job of `4294967295x1ms` stops with the runtime's out-of-memory report and exit code 102 (tried with 16 GB of address space). A million tasks in a single job take 22 seconds and 1 GB, about twice README.md's figure, which fits many small jobs.

## 2027-01-07, second review, at b9e1579
**One bug found, in time and memory.** I found no wrong answer. I looked where the review above didn't.

### The bug: 10,000 small jobs take 80 seconds and 10 GB if they need different combinations of labels
**Input.** There are 64,000 workers of 20 kinds, 20 labels in all, and 10,000 jobs of one task, which each need five labels. Pipe this script's output (431 KB) into `tmp/main --summary`:

    from itertools import combinations
    labels = [f"f{i}" for i in range(20)]
    for lacks in labels:
        print("workers 3200", *[x for x in labels if x != lacks])
    for j, needs in zip(range(10000), combinations(labels, 5)):
        print(f"job j{j} at {j}ms 100ms:" + ",".join(needs))

**The right answer** is the same report, in a few seconds and a few hundred MB. README.md gives 10 seconds and 600 MB for a hundred times as many tasks on that many workers, and says that runs stay quick with 200,000 jobs, workers or labels. This is none of its slow cases, since each job has just one set of labels. If every job needs the same five labels, the run sends about as many messages, and takes 0.3 seconds and 120 MB.

**What it did.** It finished every job, in 80 seconds and 10.4 GB, which is more memory than many machines have. Milder inputs show it too:

| Input | Time | Memory |
|-|-|-|
| The first 1,000 of those jobs, even with `--until 0s` | 6 to 7 s | 1.1 GB |
| All 10,000, on 12,000 workers (`workers 600`) | 10 s | 2.6 GB |
| 640 lines of 100 workers, each with a random half of 30 labels, and 100,000 one-task jobs that need 1 to 4 of them | 32 s | 2.7 GB |

### What else I tried
- 10,000 random runs without jitter, against a separate model that predicts every line of the trace from just the program's random draws. All 21 million lines matched. That covers the order of a queue, the order and spacing of reports, which messages prompt one, who's turned away, and ties at the edges of waits, silences and `--until`. I wrote the model after reading the code, so it could share a misreading of the tickets.
- The random column, which has no trace. 2,000 runs with tasks pinned to workers matched an exact model, with slots, silences, repeats and `--until`, and their summaries matched their rows. With 300,000 random arrivals, its mean time was within 1% of queueing theory's, on one-slot, eight-slot and mixed clusters.
- 404 seeds, including negative and huge ones, with eight schedulers each. No two schedulers drew the same workers.
- Input through a link, a FIFO, /dev/stdin and a file name that isn't UTF-8. A writer and a reader that each stall for 75 seconds, closed standard streams, and signals during a run. Jobs named `at` and `via`, labels with `:` or `x`, and Unix times as arrivals.
- A million tasks with `--jitter 8ms`, or with 50% to 60% loss. They take from 47 to 195 seconds, mostly because they send far more messages. One job took up to 1.8 times as long as the same tasks in 100 jobs.

### For the owner to decide
1. **README.md's last slow case can take minutes, where it says "With 20,000, it's 2 or 3 seconds".** The time grows with the number of tasks too. One job with 20,000 sets of labels takes 2 seconds with one task in each, 36 with ten, and 145 with fifty. On `workers 100`, 20,000 jobs of `50x10ms` at 0s take 454 seconds with 20,000 schedulers, and 20 with ten. The ticket for slots lets these cases stay slow, but the figure may mislead.
2. **A job that names its scheduler still uses up a turn.** With two schedulers, if lines with `via 0` alternate with lines that name none, all of the latter go to one scheduler. README.md's "Jobs go to the schedulers in turn, unless they name one" could be read either way.
3. **A stray space turns slots into a label.** `workers 4 x8` runs without warning, as four one-slot workers with the label `x8`.
