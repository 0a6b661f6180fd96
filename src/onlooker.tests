// A plain model of what the schedulers should say. It's built from a sample and from the messages
// that are sent, and shares no code or records with the nodes.
import ./late_binding { Happening }
import ./protocol { Placeholder, ToWorker }
import ./samples { Kind, Sample }

// Where a placeholder stands, going by what its scheduler has said.
type Standing = open | holding(Int) | taken_back(Int) | closed

type JobView {
  needs: List<Kind>,
  slots: List<Int>,   // This many can run each task.
  waiting: Set<Int>,  // These are task numbers.
  placeholders: Map<Placeholder, Standing> = Map(),
}

pub type Onlooker { sample: Sample, workers: List<Kind>, jobs: Map<Int, JobView> = Map() }

pub fn Onlooker.new(sample: Sample) -> Onlooker { Onlooker { sample, workers: sample.workers() } }

// Checks all that happens because of one event.
pub fn Onlooker.watch(edit self, happenings: [Happening]) {
  var touched = Set<Int>()
  for happening in happenings {
    match happening {
      :arrived(job) => {
        needs = @sample.jobs()[job].needs()
        expect not @jobs.has(job)
        @jobs[job] = JobView {
          waiting: Set.of(List.filled_by(needs.size, number => number)),
          slots: needs.map(kind => @sample.slots_for(kind)),
          needs,
        }

        touched.add(job)
      }
      :sent_to_worker(placeholder, message, _) => {
        @jobs[placeholder.job].hear(placeholder, message, @workers)
        touched.add(placeholder.job)
      }
      else => {}
    }
  }

  for job in touched { @jobs[job].check_open(@workers, @sample.probes) }
}

fn JobView.hear(edit self, placeholder: Placeholder, message: ToWorker, workers: [Kind]) {
  standing = @placeholders.get(placeholder)
  match message {
    :reserve => {
      expect standing is none
      expect @best_for(workers[placeholder.worker]) is not none
      @placeholders[placeholder] = :open
    }
    :grant(task) => if standing is some(:open) {
      expect task.job == placeholder.job
      expect task.number == @best_for(workers[placeholder.worker])
      @waiting.swap_remove(task.number)
      @placeholders[placeholder] = :holding(task.number)
    } else {
      expect standing == :holding(task.number) or standing == :taken_back(task.number)
    }
    :cancel => {
      expect standing is some(:open | :closed)
      @placeholders[placeholder] = :closed
    }
    :noted => if standing is some(:holding(number)) {
      @waiting.add(number)
      @placeholders[placeholder] = :taken_back(number)
    } else if standing is some(:open) {
      @placeholders[placeholder] = :closed
    }
  }
}

// Of the waiting tasks that a worker can run, returns the one that the fewest slots can. A tie
// goes to the labels that the job names first, and then to the earlier task.
fn JobView.best_for(self, worker: Kind) -> Int? {
  @waiting.keys().filter(number => worker.meets(@needs[number])).min_by(number => {
    (@slots[number], @needs.find(@needs[number]) else panic("it's there"), number)
  })
}

// Waiting tasks have their share of placeholders, and once there are none, nothing is left over.
fn JobView.check_open(self, workers: [Kind], probes: Int) {
  open = @placeholders.keys().filter(placeholder => @placeholders[placeholder] is :open)
  if @waiting.is_empty() { expect open == [] }
  expect open.size >= probes * @waiting.size
  for kind in Kind.all {
    expect open.count(placeholder => workers[placeholder.worker].meets(kind))
      >= probes * @waiting.count(number => @needs[number] == kind)
  }
}
