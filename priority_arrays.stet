// The active and expired arrays. Each has a queue for every priority, and a bitmap of the queues
// that aren't empty. The queues are linked both ways through a table with one entry for each task.

import ./policy { Priority, priority_count }

// A task's place in the table, counted from 0.
pub type TaskId = u32

pub type Array = active | expired

// The two arrays stay where they are in memory, and trade roles.
type Side = u8 where it <= 1

// Means nothing unless the queue's bit is set.
type Queue { first: TaskId = 0, last: TaskId = 0 }

// Where a task stands, for the proofs. The turns rise from the front of a queue to its back.
internal spec data Ticket { priority: Int, turn: Int }

// side is none unless the task is in a queue. previous means nothing if it's the first one there,
// and next if it's the last.
type Link {
  previous: TaskId = 0,
  next: TaskId = 0,
  side: Side? = none,
  priority: u8 = 0,
  turn: ProofOnly<Turn> = proof_only(Turn { number: 0 }),
}

spec data Turn { number: Int }

internal type PriorityArrays {
  active: Side = 0,
  bitmaps: [u64; 2] = [0; 2],
  queues: [[Queue; priority_count]; 2] = [[Queue {}; priority_count]; 2],
  links: List<Link> = [],
}
  // A bit that's set stands for a queue with both of its ends in place.
  claim every side in 0..2 {
    every priority in 0..64 {
      if has_bit(@bitmaps[side], priority) {
        priority < priority_count
          and @is_in(@queues[side][priority].first, side, priority)
          and @is_in(@queues[side][priority].last, side, priority)
      }
    }
  }
  claim every task in 0..@links.size {
    if @links[task].side is some(side) { @is_linked(task, side, @ticket(task).priority) }
  }
  claim every a in 0..@links.size {
    every b in 0..@links.size {
      if a != b and @links[a].side is not none and @links[a].side == @links[b].side {
        @ticket(a) != @ticket(b)
      }
    }
  }

internal fn PriorityArrays.new() -> PriorityArrays {
  claim result.capacity() == 0

  PriorityArrays {}
}

// Makes room for the tasks below capacity.
internal fn PriorityArrays.grow_to(edit self, capacity: Size) {
  claim @capacity() == max(capacity, (old self).capacity())
  claim every task: TaskId { @array_of(task) == (old self).array_of(task) }

  @links.grow_to(capacity, Link {})
}

fn PriorityArrays.side_of(self, array: Array) -> Side {
  match array {
    :active => @active
    :expired => 1 - @active
  }
}

internal fn PriorityArrays.is_empty(self, array: Array) -> Bool {
  claim result == every task: TaskId { @array_of(task) != array }

  @bitmaps[@side_of(array)] == 0
}

internal fn PriorityArrays.array_of(self, task: TaskId) -> Array? {
  side = try (try @links.get(task)).side
  if side == @active { :active } else { :expired }
}

// The task at the front of an array's most urgent queue.
internal fn PriorityArrays.first(self, array: Array = :active) -> TaskId? {
  claim (result is none) == @is_empty(array)
  claim if result is some(task) {
    @array_of(task) == array and every other: TaskId {
      if other != task and @array_of(other) == array { @is_ahead(task, other) }
    }
  }

  if @is_empty(array) { return none }
  side = @side_of(array)
  @queues[side][@bitmaps[side].trailing_zeros()].first
}

// Puts a task at the back of a queue.
internal fn PriorityArrays.push(edit self, task: TaskId, priority: Priority, array: Array) {
  require task < @links.size, @array_of(task) is none

  claim @capacity() == (old self).capacity()
  claim @array_of(task) == array and @is_at_back(task, priority)
  claim @only_moved(task, old self)

  side = @side_of(array)
  bit = u64(1) << priority
  proof one_bit(@bitmaps[side], priority)
  spec turn = if has_bit(@bitmaps[side], priority) {
    @ticket(@queues[side][priority].last).turn + 1
  } else {
    0
  }

  edit queue = @queues[side][priority]
  @links[task] = Link {
    previous: queue.last,
    side,
    priority: u8(priority),
    turn: proof_only(Turn { number: turn }),
  }

  if (@bitmaps[side] & bit) == 0 { queue.first = task } else { @links[queue.last].next = task }
  queue.last = task
  @bitmaps[side] |= bit
}

// Takes a task out of its queue, if it's in one.
internal fn PriorityArrays.remove(edit self, task: TaskId) {
  require task < @links.size

  claim @capacity() == (old self).capacity()
  claim @array_of(task) is none and @only_moved(task, old self)

  link = @links[task]
  side = link.side else return
  proof one_bit(@bitmaps[side], link.priority)
  edit queue = @queues[side][link.priority]
  if task == queue.first {
    if task == queue.last { @bitmaps[side] &= ~(u64(1) << link.priority) }
    queue.first = link.next
  } else if task == queue.last {
    queue.last = link.previous
  } else {
    @links[link.previous].next = link.next
    @links[link.next].previous = link.previous
  }

  @links[task].side = none
}

// Moves a task to the back of a queue in the array that it's in, if it's in one.
internal fn PriorityArrays.move_to_back(edit self, task: TaskId, priority: Priority) {
  require task < @links.size

  claim @capacity() == (old self).capacity()
  claim @array_of(task) == (old self).array_of(task) and @only_moved(task, old self)
  claim @array_of(task) is none or @is_at_back(task, priority)

  side = @links[task].side else return
  if @links[task].priority == priority and @queues[side][priority].last == task { return }
  @remove(task)
  @push(task, priority, if side == @active { :active } else { :expired })
}

internal fn PriorityArrays.swap(edit self) {
  claim @capacity() == (old self).capacity()
  claim every task: TaskId {
    @array_of(task) == match (old self).array_of(task) {
      none => none
      some(:active) => some(Array.expired)
      some(:expired) => some(Array.active)
    }
  }

  @active = 1 - @active
}

internal spec fn PriorityArrays.capacity(self) -> Int { @links.size }

internal spec fn PriorityArrays.ticket(self, task: Int) -> Ticket {
  link = @links.get(task) else Link {}
  Ticket { priority: link.priority, turn: link.turn.number }
}

// Whether a is more urgent than b, or is as urgent and was queued before it.
internal spec fn PriorityArrays.is_ahead(self, a: Int, b: Int) -> Bool {
  @ticket(a).priority < @ticket(b).priority
    or (@ticket(a).priority == @ticket(b).priority and @ticket(a).turn < @ticket(b).turn)
}

// Whether a task has the given priority, and is behind all of its equals.
internal spec fn PriorityArrays.is_at_back(self, task: TaskId, priority: Int) -> Bool {
  @ticket(task).priority == priority and every other: TaskId {
    if other != task
        and @array_of(other) == @array_of(task)
        and @ticket(other).priority == priority {
      @is_ahead(other, task)
    }
  }
}

// Whether every other task is where it was before.
internal spec fn PriorityArrays.only_moved(self, task: TaskId, before: PriorityArrays) -> Bool {
  every other: TaskId {
    other == task
      or (@array_of(other) == before.array_of(other) and @ticket(other) == before.ticket(other))
  }
}

spec fn PriorityArrays.is_in(self, task: Int, side: Int, priority: Int) -> Bool {
  @links.get(task) is some(link)
    and link.side is some(own)
    and own == side
    and link.priority == priority
}

// Whether a task's turn lies between those of its queue's ends, and its links lead to its
// neighbors.
spec fn PriorityArrays.is_linked(self, task: Int, side: Side, priority: Int) -> Bool {
  if not (0 <= task < @links.size and 0 <= priority < priority_count) { return false }
  queue = @queues[side][priority]
  link = @links[task]
  has_bit(@bitmaps[side], priority)
    and @ticket(queue.first).turn <= @ticket(task).turn <= @ticket(queue.last).turn
    and (task == queue.first or @are_neighbors(link.previous, task, side, priority))
    and (task == queue.last or @are_neighbors(task, link.next, side, priority))
}

// Whether two tasks are linked to each other, and no task's turn in their queue comes between
// theirs.
spec fn PriorityArrays.are_neighbors(self, a: Int, b: Int, side: Side, priority: Int) -> Bool {
  @is_in(a, side, priority)
    and @is_in(b, side, priority)
    and @links[a].next == b
    and @links[b].previous == a
    and @is_ahead(a, b)
    and every other in 0..@links.size {
      if @is_in(other, side, priority) { not (@is_ahead(a, other) and @is_ahead(other, b)) }
    }
}

proof fn one_bit(bitmap: u64, at: Int) {
  require 0 <= at < 64

  claim has_bit(bitmap, at) == ((bitmap & (u64(1) << at)) != 0) by bits
  claim every k in 0..64 {
    has_bit(bitmap | (u64(1) << at), k) == (has_bit(bitmap, k) or k == at)
  } by bits

  claim every k in 0..64 {
    has_bit(bitmap & ~(u64(1) << at), k) == (has_bit(bitmap, k) and k != at)
  } by bits
}
