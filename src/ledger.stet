// A scheduler's record of which placeholder holds each task of one job. It chooses which task a
// callback gets. Whether that placeholder may still get one is up to dispatch.stet, which alone
// knows what has been canceled.
import ./cluster { WorkerId }
import ./protocol { Placeholder }
import ./workload { Group, Task }

// One group's tasks, each with the placeholder that holds it, or none while it's waiting.
pub type Pool {
  pub readonly group: Group,
  pub readonly holders: List<Placeholder?>,
  first_waiting: Size = 0,
}
  claim @first_waiting <= @holders.size == @group.tasks.size
  claim every at in 0..@first_waiting { @holders[at] is not none }
  claim @first_waiting == @holders.size or @holders[@first_waiting] is none

fn Pool.new(take group: Group) -> Pool {
  Pool { holders: List.filled(group.tasks.size, none), group }
}

pub fn Pool.has_waiting(self) -> Bool {
  claim result == any holder in @holders { holder is none }

  @first_waiting < @holders.size
}

pub spec fn Pool.waiting_count(self) -> Int { @holders.count(holder => holder is none) }

// Gives the first waiting task to this placeholder, and returns its position.
fn Pool.hand_out(edit self, placeholder: Placeholder) -> Int {
  proved require @has_waiting()
  claim 0 <= result < @holders.size and (old @holders)[result] is none
  claim every earlier in 0..result { (old @holders)[earlier] is not none }
  claim @holders == (old @holders).with_item_at(result, placeholder)
  claim @group == old @group

  at = @first_waiting
  @holders[at] = placeholder
  while @first_waiting < @holders.size and @holders[@first_waiting] is not none {
    @first_waiting += 1
  }

  at
}

fn Pool.put_back(edit self, at: Size) {
  require at < @holders.size

  @holders[at] = none
  @first_waiting = min(@first_waiting, at)
}

// Where a task is in a ledger.
pub data Entry { pool: Size, at: Size }

pub type Answer = task(Entry) | nothing

pub type Ledger {
  pub readonly pools: List<Pool>,
  pub readonly grants: Map<Placeholder, Entry> = Map(),
}
  // A task only goes to a worker that meets its constraints.
  claim every placeholder, entry in @grants {
    entry.pool < @pools.size
      and entry.at < @pools[entry.pool].holders.size
      and @pools[entry.pool].group.workers.includes(placeholder.worker)
  }

  // A placeholder only holds the task that it was granted.
  claim every entry: Entry {
    if @holder(entry) is some(placeholder) { @grants.get(placeholder) == entry }
  }

  // A placeholder's grant never changes, and nor do the tasks.
  claim every method {
    @pools.size == old @pools.size
      and every at, pool in @pools { pool.group == (old @pools)[at].group }
  }
  claim every method {
    every placeholder, entry in old @grants { @grants.get(placeholder) == entry }
  }

pub fn Ledger.new(groups: [Group]) -> Ledger {
  claim result.grants.is_empty() and result.pools.size == groups.size
  claim every at, pool in result.pools {
    pool.group == groups[at] and pool.waiting_count() == groups[at].tasks.size
  }

  Ledger { pools: groups.map(group => Pool(group)) }
}

pub fn Ledger.task(self, entry: Entry) -> Task { @pools[entry.pool].group.tasks[entry.at] }

pub fn Ledger.has_waiting(self) -> Bool {
  // The rules about leftovers call this too, so they'd share any mistake in it.
  claim result == any pool in @pools { pool.holders.has(none) }

  @pools.any(pool => pool.has_waiting())
}

pub spec fn Ledger.holder(self, entry: Entry) -> Placeholder? {
  try (try @pools.get(entry.pool)).holders.get(entry.at)
}

pub spec fn has_task_for(pool: Pool, worker: WorkerId) -> Bool {
  pool.group.workers.includes(worker) and any holder in pool.holders { holder is none }
}

pub spec fn is_best_answer(pools: [Pool], worker: WorkerId, answer: Answer) -> Bool {
  match answer {
    :nothing => every pool in pools { not has_task_for(pool, worker) }
    :task(entry) => pools.get(entry.pool) is some(chosen)
      and chosen.group.workers.includes(worker)
      and entry.at < chosen.holders.size
      and chosen.holders[entry.at] is none
      and (every earlier in 0..entry.at { chosen.holders[earlier] is not none })
      and is_most_restricted(pools, worker, entry.pool)
  }
}

// No pool with a task for this worker can run on fewer slots, or on as few and comes earlier.
pub spec fn is_most_restricted(pools: [Pool], worker: WorkerId, chosen: Int) -> Bool {
  0 <= chosen < pools.size and every at, pool in pools {
    if has_task_for(pool, worker) {
      pools[chosen].group.workers.slots < pool.group.workers.slots
        or (pools[chosen].group.workers.slots == pool.group.workers.slots and chosen <= at)
    }
  }
}

// Of the pools with a task for this worker, finds the one that the fewest slots can run. The
// earlier pool wins a tie.
fn most_restricted(pools: [Pool], worker: WorkerId) -> Size? {
  claim (result is none) == every pool in pools { not has_task_for(pool, worker) }
  claim if result is some(chosen) {
    is_most_restricted(pools, worker, chosen) and has_task_for(pools[chosen], worker)
  }

  var best: Size? = none
  for at, pool in pools {
    if best is some(so_far) and pools[so_far].group.workers.slots <= pool.group.workers.slots {
      continue
    }

    if pool.has_waiting() and pool.group.workers.has(worker) { best = at }
  }

  best
}

// Answers a callback. The caller has to make sure that the placeholder hasn't been canceled.
pub fn Ledger.answer(edit self, placeholder: Placeholder) -> Answer {
  claim @grants.get(placeholder) == if result is :task(entry) { entry } else { none }

  // A repeated callback gets the same task, and uses nothing up.
  claim if (old @grants).get(placeholder) is some(earlier) {
    result == :task(earlier) and identical(self, old self)
  }

  // A first callback gets the most restricted task that's waiting and that the worker can run.
  claim (old @grants).has(placeholder) or is_best_answer(old @pools, placeholder.worker, result)

  // The placeholder then holds that task, and no other task changes hands.
  claim every entry: Entry {
    @holder(entry)
      == if result == :task(entry) and not (old @grants).has(placeholder) {
        placeholder
      } else {
        (old self).holder(entry)
      }
  }

  claim every other, _ in @grants { other == placeholder or (old @grants).has(other) }
  claim every at, pool in @pools {
    pool.waiting_count()
      == (old @pools)[at].waiting_count()
        - if result is :task(entry) and entry.pool == at and not (old @grants).has(placeholder) {
          1
        } else {
          0
        }
  }

  if @grants.get(placeholder) is some(earlier) { return :task(earlier) }
  pool = most_restricted(@pools, placeholder.worker) else return :nothing
  entry = Entry { pool, at: @pools[pool].hand_out(placeholder) }
  @grants[placeholder] = entry
  :task(entry)
}

// Makes the task that this placeholder holds wait again, and says which it was. This is only safe
// once the worker has promised never to run it.
pub fn Ledger.take_back(edit self, placeholder: Placeholder) -> Entry? {
  claim every entry: Entry {
    (result == entry) == ((old self).holder(entry) == placeholder)
      and @holder(entry) == if result == entry { none } else { (old self).holder(entry) }
  }

  claim identical(@grants, old @grants)
  claim every at, pool in @pools {
    pool.waiting_count()
      == (old @pools)[at].waiting_count() + if result?.pool == at { 1 } else { 0 }
  }

  entry = try @grants.get(placeholder)

  // After a first report, the task may have gone to another placeholder, which has to keep it.
  if @pools[entry.pool].holders[entry.at] != placeholder { return none }
  @pools[entry.pool].put_back(entry.at)
  entry
}
