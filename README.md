# latebind

Simulates independent schedulers that bind short tasks late, and compares the jobs' completion times with random placement.

A scheduler leaves placeholders for a job with a random sample of workers. A worker that reaches one calls back, and only then gets a task. Leftover placeholders are canceled and lost ones are replaced, over a network that loses, repeats and reorders messages. The baseline sends each task straight to a random eligible worker, over the same kind of network.

## Running it
Build it with `stet build`, which writes tmp/main.

    $ tmp/main examples/photos.jobs
    job         tasks  arrival ms  longest task ms  late binding ms  random ms
    import          4       0.000          400.000          402.560    400.979
    thumbnails      8      10.000           50.000           52.912    440.979
    faces           6      40.000          120.000          483.978    530.934
    search          6     100.000           20.000           45.305    460.571
    resize          8     180.000           80.000          163.560    570.979
    captions        2     260.000          150.000          295.654    530.571
    feed           10     300.000           30.000           75.278    550.571
    export          6     380.000          200.000          347.146    390.752

                        late binding   random
    jobs finished             8 of 8   8 of 8
    mean ms                  233.299  484.542
    median ms                163.560  460.571
    95th percentile ms       483.978  570.979
    slowest ms               483.978  570.979
    messages sent                375      100
    messages lost                  2        0
    messages repeated              5        0

A job's time runs from its arrival until its last task ends. To follow every message, add `--trace`:

    printf 'workers 2\njob a at 0ms 20ms\n' | tmp/main --trace --loss 20 --seed 3

| Option | Default | Meaning |
|-|-|-|
| `--probes N` | 2 | placeholders to leave for each task |
| `--wait TIME` | 10ms | the fixed wait for a silent scheduler, which has to be longer than an average round trip |
| `--delay TIME`, `--jitter TIME` | 0.5ms each | a message takes the delay, and a random part of the jitter |
| `--loss PERCENT`, `--duplicates PERCENT` | 1 each | messages that are lost, and that arrive twice |
| `--seed N` | 1 | the same seed gives the same run |
| `--until TIME` | | stop at this simulated time |
| `--summary` | | leave out the line for each job |

It exits with 1 for a bad workload, 2 for a bad option or an unreadable file, and 3 if output was lost. An unfinished job isn't an error.

A million tasks take about 10 seconds and 600 MB, and nothing limits a workload to what fits in memory. Late binding needs several messages in a row to get through, so above about 90% loss a run takes very long, unless `--until` ends it.

## The workload
    schedulers 3                  # 2 if this is left out. They're numbered from 0.
    workers 9                     # Each runs one task at a time.
    workers 3 gpu ssd             # Three more, which have two labels.

    job resize at 0ms 8x80ms      # Eight tasks of 80ms. Jobs go to the schedulers in turn,
    job faces at 40ms via 2 3x120ms:gpu,ssd 60ms   # unless they name one. Three tasks need both labels.

    silence 1 from 50ms to 300ms  # Scheduler 1 does nothing and hears nothing for a while,
    silence 0 from 1s             # and scheduler 0 stops for good.

Schedulers and workers come first. Jobs can be in any order.

## What's proved
These hold for a node whatever it receives, in any order:
- A repeated callback gets the same task, and uses up no other.
- A task is only granted to a worker that has all of the labels that its group of tasks needs.
- A first callback gets a waiting task of its job whenever the worker can run one, and no task that it could have had instead can run on fewer workers.
- A worker sets an alarm for the fixed wait as it starts to wait for an answer, and stops waiting when that rings. It then waits for none of that scheduler's placeholders until a message from it arrives, and is never idle while its queue has a placeholder from a scheduler that isn't being passed over in this way.
- A worker runs one task at a time.
- Every waiting task has at least `--probes` open placeholders at workers that can run it. One that's unconfirmed when its reply is due, or that its worker gives up, is replaced if its tasks are still waiting.
- Once none of a job's tasks is waiting, a cancel is sent for each leftover placeholder. A canceled placeholder never gets a task.

No task runs twice. That's proved of one job's dispatcher and any number of workers together, on a network that may do anything but make up a grant or a worker's report that it gave up (src/at_most_once.stet).

## What's only tested
- That every job finishes unless its scheduler is gone for good, and that no placeholder is left behind. This runs on generated workloads with up to 60% loss, and with silences.
- Reading the workload, which includes giving each task its own number and grouping it by its labels.
- Passing each event to the right node and job, carrying out its actions, and ringing alarms on time. The generated runs check the fixed wait, the constraints and the single run of each task from end to end.
- That a worker keeps each placeholder in its queue, in order, and repeats lost callbacks and reports.
- The network's faults, random placement and the report.

## The code
The nodes' rules are in src/scheduler.stet (with dispatch.stet and ledger.stet, for one job) and src/worker.stet, and their messages are in src/protocol.stet. They use no clock or network: each takes an event and returns actions. src/late_binding.stet and src/random_placement.stet run the two experiments on src/network.stet.
