# latebind

latebind is a simulator for one way of scheduling short tasks on a cluster. You describe some workers and some jobs. It runs the jobs twice, and prints how long each took both ways:

- Under **late binding**, a scheduler leaves placeholders for a job in several workers' queues, and hands over a real task only when one of those workers is ready to run it.
- Under **random placement**, a scheduler sends each task straight to a random worker that can run it, however busy that worker is.

Both runs have several independent schedulers, and a network that loses, repeats and reorders messages. Use it to see how much late binding would help a workload, and how it copes when messages are lost or a scheduler stops answering.

## Running it
Build it with `stet build`, which writes tmp/main. It reads a workload from a file, or from standard input if you name none. Here is a workload:

    $ cat examples/photos.jobs
    # A photo service with twelve workers, of which three have a GPU.
    schedulers 3
    workers 9
    workers 3 gpu

    job import     at 0ms    4x400ms
    job thumbnails at 10ms   8x50ms
    job faces      at 40ms   3x120ms:gpu 3x60ms
    job search     at 100ms  6x20ms
    job resize     at 180ms  8x80ms
    job captions   at 260ms  2x150ms:gpu
    job feed       at 300ms  10x30ms
    job export     at 380ms  5x100ms 200ms:gpu

The job `import` arrives at time 0, and has four tasks that each take 400ms. Three of the tasks in `faces` can only run on a worker that has the label `gpu`. To run it:

    $ tmp/main examples/photos.jobs
    job         tasks  arrival ms  longest task ms  late binding ms  random ms
    import          4       0.000          400.000          402.560    400.979
    thumbnails      8      10.000           50.000           52.912    440.979
    faces           6      40.000          120.000          483.978    530.934
    search          6     100.000           20.000           45.305    460.571
    resize          8     180.000           80.000          163.560    570.979
    captions        2     260.000          150.000          295.654    530.571
    feed           10     300.000           30.000           75.278    550.571
    export          6     380.000          200.000          347.146    390.752

                        late binding   random
    jobs finished             8 of 8   8 of 8
    mean ms                  233.299  484.542
    median ms                163.560  460.571
    95th percentile ms       483.978  570.979
    slowest ms               483.978  570.979
    messages sent                375      100
    messages lost                  2        0
    messages repeated              5        0

A job's time runs from its arrival until its last task ends, so it can't be less than its longest task. Here `search` takes 45ms under late binding, and 461ms under random placement, where a short task can be queued behind a long one.

| Option | Default | Meaning |
|-|-|-|
| `--probes N` | 2 | placeholders to leave for each task |
| `--queue N` | no limit | placeholders that a worker may queue for each slot, from 1 to 4294967295. Runs may be slow while every eligible worker stays full |
| `--wait TIME` | 10ms | the fixed wait for a silent scheduler, which has to be longer than an average round trip |
| `--delay TIME`, `--jitter TIME` | 0.5ms each | a message takes the delay, and a random part of the jitter |
| `--loss PERCENT`, `--duplicates PERCENT` | 1 each | messages that are lost, and that arrive twice |
| `--seed N` | 1 | the same seed gives the same run |
| `--until TIME` | | stop at this simulated time |
| `--summary` | | leave out the line for each job |
| `--trace` | | first print every message and task of late binding |

It exits with 1 for a bad workload, 2 for a bad option or an unreadable file, 3 if output was lost, and 141 if its reader went away. An unfinished job isn't an error.

## Writing a workload
A workload has four kinds of line:

    schedulers 3                  # 2 if this is left out. They're numbered from 0.
    workers 9                     # Each runs one task at a time.
    workers 3 gpu ssd             # Three more, which have two labels.
    workers 100x8 gpu             # A hundred more, which each have 8 slots.

    job resize at 0ms 8x80ms      # Eight tasks of 80ms. Jobs go to the schedulers in turn,
    job faces at 40ms via 2 3x120ms:gpu,ssd 60ms   # unless they name one. Three tasks need both labels.

    silence 1 from 50ms to 300ms  # Scheduler 1 does nothing and hears nothing for a while,
    silence 0 from 1s             # and scheduler 0 stops for good.

Schedulers and workers come first. Jobs can be in any order. A job with `via` still uses up a turn. In `workers 4 x8`, `x8` is a label, as `x86` is.

A comment begins with a `#` at the start of a line or after white space, and may hold anything. A line whose first `#` is anywhere else is refused.

## How late binding works
A worker runs one task at a time in each of its **slots**. It's **eligible** for a task if it has all of that task's labels. A task is more **restricted** than another when fewer slots in all can run it.

This trace follows one task over a network that loses a fifth of its messages. `a/p0` and `a/p1` are job a's placeholders.

    $ printf 'workers 2\njob a at 0ms 20ms\n' | tmp/main --trace --loss 20 --seed 3 --summary
         0.000  scheduler 0 takes job a
         0.000  scheduler 0 -> worker 1: reserve a/p0
         0.000  scheduler 0 -> worker 0: reserve a/p1
         0.609  worker 1 -> scheduler 0: queued a/p0
         0.609  worker 1 -> scheduler 0: callback a/p0 (lost)
         0.700  worker 0 -> scheduler 0: queued a/p1
         0.700  worker 0 -> scheduler 0: callback a/p1
         1.255  scheduler 0 -> worker 0: grant a/task0 for a/p1 (lost)
         1.255  scheduler 0 -> worker 1: cancel a/p0 (lost)
         3.609  worker 1 -> scheduler 0: callback a/p0
         3.700  worker 0 -> scheduler 0: callback a/p1
         4.227  scheduler 0 -> worker 0: grant a/task0 for a/p1
         4.409  scheduler 0 -> worker 1: cancel a/p0
         5.024  worker 0 starts a/task0
        25.024  worker 0 finishes a/task0

                        late binding  random
    jobs finished             1 of 1  1 of 1
    mean ms                   25.024  20.609
    median ms                 25.024  20.609
    95th percentile ms        25.024  20.609
    slowest ms                25.024  20.609
    messages sent                 12       2
    messages lost                  3       0
    messages repeated              0       0

1. When a job arrives, its scheduler leaves `--probes` **placeholders** for each task with a random sample of eligible workers (`reserve`). A placeholder belongs to the job, and not to any one task. It's **open** until the scheduler gives it a task or cancels it.
2. A worker puts the placeholder in its queue, and **confirms** that (`queued`). If this reply hasn't come when it's due, the scheduler cancels the placeholder and leaves another.
3. Whenever a slot is free, the worker takes the oldest placeholder in its queue, and **calls back** for a task (`callback`). The callback is **outstanding** while the worker waits for an answer, and is repeated meanwhile.
4. The scheduler **grants** the most restricted of the job's waiting tasks that the worker can run (`grant`), or cancels the placeholder if there's none (`cancel`). A task is **waiting** until it's granted. Once none is waiting, the job's open placeholders are **leftovers**, and are canceled too.

A scheduler is **silent** during the times that the workload's `silence` lines give. It takes any jobs that arrived meanwhile when it's back, in the order that they arrived. A worker can't tell a silence from lost messages, so it treats both alike:

1. It waits for an answer to a callback for the **fixed wait**, which is `--wait`. If none comes, it **gives up** all its outstanding callbacks to that scheduler.
2. It sends a **report** of each (`gave up`), and repeats that until the scheduler has **noted** it (`noted`). The scheduler replaces the placeholder if it still needs one, and any task that it had granted for it is waiting again.
3. Until all of those reports are noted, the worker **passes over** that scheduler's placeholders, and serves other schedulers' instead.

## Slots
A worker has from 1 to 1024 slots, which share its one queue and its one number. Both ways of placing tasks choose evenly among the eligible slots, so a bigger machine gets more work. Under random placement, a worker starts its tasks in the order that they reached it, each as soon as any slot is free.

Heavy loss makes a worker with many slots pass over healthy schedulers, since one unanswered callback is enough. A longer `--wait` helps.

examples/slots.jobs has the jobs of the first example, with its twelve workers joined into `workers 3x3` and `workers 1x3 gpu`. A randomly placed task no longer waits while its machine has a free slot, so late binding wins by less:

    $ tmp/main examples/slots.jobs --summary
                        late binding   random
    jobs finished             8 of 8   8 of 8
    mean ms                  206.935  333.216
    median ms                163.382  340.618
    95th percentile ms       402.560  420.571
    slowest ms               402.560  420.571
    messages sent                388      100
    messages lost                  2        0
    messages repeated              5        0

## Limiting queues
With `--queue N`, a worker is **full** while it has at least N placeholders for each of its slots waiting their turn. One that's canceled, or that it has called back about, takes no room. A full worker **turns away** any placeholder that's new to it, and the trace shows:

         1.000  worker 0 is full, and turns away: reserve a/p2

It sends nothing and remembers nothing, so the scheduler cancels and replaces the placeholder when its reply is due. The message isn't counted as lost, and a second copy is judged afresh. A placeholder that the worker already knows, even just from a cancel, is confirmed whether or not it's full. Random placement has no placeholders, so the option doesn't change it.

The worker does remember the cancel that follows, for the rest of the run, so that a late copy of the placeholder stays harmless. That takes 2 bytes for each placeholder that's turned away if a few jobs keep trying a few workers, and up to about 100 if a scheduler seldom tries the same worker twice. It's about 7 in the run on `workers 200` in the table below. The scheduler keeps nothing.

While a worker is passing over a silent scheduler, that scheduler's placeholders take room only from its own, or they could block the worker for the whole silence. They're kept, so a queue may exceed its limit. Until the wait runs out they take room from all, and what they keep out only comes back when it's replaced.

## Size, time and memory
A workload may have up to 100,000,000 workers in all, and its tasks in all, times `--probes`, may come to 100,000,000. Slots and `--until` make no difference. A larger one is refused at the first line that passes a limit. A smaller run may still not fit in memory, and then it crashes or is killed.

Time and memory grow with the tasks, and even an idle worker takes about 350 bytes. Each further set of labels costs more with more `workers` lines, but not with larger counts on them. These make a run slow:
- **`--queue`, while every eligible worker stays full.** Each placeholder that's turned away is replaced every few simulated milliseconds. Each try takes time, and a little memory (see "Limiting queues").
- **Heavy loss.** Late binding needs several messages in a row to get through, so above about 90% loss a run takes very long, unless `--until` ends it.
- **A long silence that ends, or a long `--wait` for a silent scheduler.** Workers keep reporting each callback that they gave up, and each try is simulated.
- **Many different sets of labels in one job, or many schedulers in one worker's queue.** The time grows with the number of either times the number of tasks, so a million tasks can take many minutes.

These figures are from one machine, with the default options unless they say otherwise. Times can easily be half or twice as long on another.

| Workers | Jobs | Seconds | MB |
|-|-|-:|-:|
| `workers 64000` | 10,000 of `100x100ms`, one every 195us, with `schedulers 10` | 13 | 490 |
| `workers 100x1024` | The same | 10 | 350 |
| `workers 64000` | One of `1000000x100ms` | 25 | 1,100 |
| 20 lines of `workers 3200`, which each lack a different one of 20 labels | 10,000 of `100ms`, one every 1ms, which each need a different five labels | 0.1 | 45 |
| 20,000 lines of `workers 1`, each with its own label | One, with a `10ms` task for each label | 2 | 55 |
| The same | One, with `10x10ms` for each label | 23 | 290 |
| `workers 100` | 5,000 of `50x10ms` at 0s, with `schedulers 5000` | 28 | 410 |
| `workers 200`, with `--queue 1` | 4,000 of `10x100ms`, one every 4750us | 31 | 170 |
| `workers 1`, with `--queue 1` | One of `4x1h` | 7 | 40 |
| `workers 1000` | One of `500x10ms` at 0s, with `silence 0 from 1ms to 1h` | 22 | under 20 |

## What's proved
`stet prove` checks that the rules below hold for every input. They're about late binding, except where they name random placement. None says that a run ends or can't crash.

**A scheduler** keeps these rules whatever it hears about its placeholders, in any order (src/scheduler_rules.stet).
- It only grants a task in reply to a callback. A repeated callback gets the same task, and uses up no other.
- It only grants a task to a worker on that task's list of eligible workers. The list for a set of labels has exactly the workers with all of those labels, and the right total of slots. Giving each task the list for its own labels is only tested.
- The first callback about an open placeholder gets the most restricted of that job's waiting tasks that the worker can run. A tie goes to the set of labels that comes first in the job, and then to the earlier task. A canceled placeholder never gets a task.
- A job starts with exactly `--probes` placeholders for each task. The scheduler always keeps at least that many open for each waiting task, sent to workers that can run it. That includes any that were lost or turned away, until it notices.
- If a placeholder is unconfirmed when its reply is due, or its worker gives it up, it's replaced, provided that tasks with the labels that it was left for are still waiting.
- While any of a job's tasks is waiting, the job cancels a placeholder for only three reasons: it's unconfirmed when its reply is due, its worker gives it up, or its worker calls back and can run none of those tasks. Once none is waiting, a cancel is sent for each leftover. The only other cancel that's ever sent answers a callback about a placeholder that's already canceled.
- It notes every report that reaches it. An event about one job changes no other job, and cancels no other job's placeholder.

**A worker** keeps these rules whatever it receives, in any order (src/worker_rules.stet). It has no clock, and asks the simulator for an alarm when it has something to do later.
- Its running tasks and outstanding callbacks together never exceed its slots. It starts exactly the tasks that it's granted while it waits for them, and counts each as running until it's told that a task has ended.
- It sets an alarm for the fixed wait as it makes each new callback. If that callback is still outstanding when the alarm rings, it gives up all its callbacks to that scheduler, and no others, and reports each. It then passes over that scheduler's placeholders until all of those reports are noted.
- It keeps each placeholder that it accepts until that's canceled, given up or has started a task. It never calls back about one after its cancel has arrived.
- No slot is free while it has a placeholder queued from a scheduler that it isn't passing over.
- It turns a placeholder away exactly when the placeholder is new to it and it's full, as "Limiting queues" describes. It then sends nothing and changes nothing. It never turns one away without `--queue`, or if it could serve it at once.
- It repeats each callback for as long as it waits, and each report until that's noted, provided that its alarms ring.
- While it's passing a scheduler over, a message from that scheduler makes it repeat one unnoted report at once. The exceptions are a placeholder that it turns away, and a `noted` for any report from the latest wait, even a second copy.

**No task runs twice under late binding,** with any number of schedulers, jobs and workers (src/at_most_once.stet). That's proved on a model network, which may lose, repeat or reorder any message, and make up any but a grant or a report. The code that carries messages in the simulator isn't part of this proof.

**Under random placement,** a worker books each task for the first moment, from its arrival on, when one of its slots is done with the tasks that came before. The task then holds one slot for its length of time. That each task runs just once, on a worker that has its labels and the slots that were asked for, is only tested.

**The simulator** gives late binding and random placement the same options, as they were parsed. Every worker under late binding has the slots, the `--queue` and the `--wait` that were asked for, and every scheduler the `--probes`. In both runs, the clock never goes back, skips an event or passes `--until`, and the run doesn't finish while an event is still due by then.

**Silences** that touch or overlap are joined without adding or losing a moment. Looking one up says correctly whether the scheduler is silent, and when it's next awake.

## What's checked at run time
A scheduler panics at an event about a job that it doesn't have, or about a placeholder number that it hasn't reached, and if it's given the same job twice. That the simulator never does so is only tested.

## What's only tested
`stet test` runs the tests. Many of them generate workloads and networks, with workers of 1 to 4 slots, up to 60% loss, repeated and reordered messages, and silences. Some with few tasks have a `--queue` of 1 to 4. They check these rules over a whole run:
- Every job finishes unless its scheduler is gone for good, and no placeholder is left behind.
- Each task runs once, for its own length of time, in a free slot of a worker that has its labels.
- Each first grant is of the most restricted task, every leftover is sent a cancel, and a worker stops calling back once that has reached it.
- No wait is longer than `--wait`, and a worker's wait runs out at most once in each silence. In all, however many slots it has, it waits for a silent scheduler for at most that long, plus the time that a message can take. A silent scheduler sends nothing.
- A scheduler takes its jobs in the order that they arrived, and it doesn't matter how a silence is split into lines.
- The times and the counts of messages are those that were seen, and `--until` changes nothing but which jobs finish.

Those runs are also the only check that the simulator passes each event to the right scheduler or worker, does what that asks, and rings alarms on time. These things are only tested too:
- Schedulers sample slots evenly and independently, of each other and of the network's faults. A sample uses every eligible slot before any again.
- A worker serves its placeholders in order. It sends its oldest report first, and that's the one that a message makes it repeat. It leaves longer and longer between its regular repeats.
- A scheduler's return from a silence doesn't flood the network with reports.
- The options and the workload are read correctly, which includes comments, the limits on size and giving each task its own number.
- The network has the faults that were asked for, and random placement follows its other rules.
- The results and the trace are printed correctly, and the three runs on this page print what it shows.

`stet test --scripts` also runs the scripts in test/ on the built program. They check that runs stay quick with 200,000 jobs, workers, silences or labels, with many slots, and with long queues. They also check that varied labels, full queues and a refusal for size take little memory, which needs GNU time.

## Finding your way in the code
Everything is in src/, and the tests for x.stet are in x.tests. Schedulers and workers use no clock or network. Each takes an event and returns what to do about it.

| To see | Start with | Then read |
|-|-|-|
| The command | main.stet | report.stet for the results, timeline.stet for the trace, and command_tests/ for whole runs |
| A workload | workload.stet | parser.stet, cluster.stet, eligible.stet and silence.stet |
| The messages | protocol.stet | |
| A scheduler | scheduler.stet | dispatch.stet and ledger.stet for one job, and sampling.stet |
| A worker | worker.stet | worker_queue.stet, give_ups.stet, room.stet and placeholder_set.stet |
| The two runs | late_binding.stet and random_placement.stet | experiment.stet and network.stet |

NOTES.md lists the rules that must always hold, and the smaller ones that this page leaves out.
