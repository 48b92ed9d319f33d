// The active and expired arrays. Each has a queue for every priority, and a bitmap of the queues
// that aren't empty. The queues are linked through a table with one entry for each task.

import ./policy { Priority, priority_count }

// A task's place in the table, counted from 0.
pub type TaskId = u32

pub type Array = active | expired

// The two arrays stay where they are in memory, and trade roles.
type Side = u8 where it <= 1

// Means nothing unless the queue's bit is set.
type Queue { first: TaskId = 0, last: TaskId = 0 }

// Where a task stands, for the proofs. Each task's turn is one more than that of the task before
// it.
internal spec data Ticket { priority: Int, turn: Int }

// side is none unless the task is in a queue, and next means nothing if it's the last one there.
type Link {
  next: TaskId = 0,
  side: Side? = none,
  ticket: ProofOnly<Ticket> = proof_only(Ticket { priority: 0, turn: 0 }),
}

internal type PriorityArrays {
  active: Side = 0,
  bitmaps: [u64; 2] = [0; 2],
  queues: [[Queue; priority_count]; 2] = [[Queue {}; priority_count]; 2],
  links: List<Link> = [],
}
  // A bit that's set stands for a queue with both of its ends in place.
  claim every side in 0..2 {
    every priority in 0..64 {
      if has_bit(@bitmaps[side], priority) {
        priority < priority_count
          and @is_in(@queues[side][priority].first, side, priority)
          and @is_in(@queues[side][priority].last, side, priority)
      }
    }
  }
  claim every task in 0..@links.size {
    if @links[task].side is some(side) { @is_linked(task, side, @ticket(task).priority) }
  }
  claim every a in 0..@links.size {
    every b in 0..@links.size {
      if a != b and @links[a].side is not none and @links[a].side == @links[b].side {
        @ticket(a) != @ticket(b)
      }
    }
  }

internal fn PriorityArrays.new() -> PriorityArrays {
  claim result.capacity() == 0

  PriorityArrays {}
}

// Makes room for the tasks below capacity.
internal fn PriorityArrays.grow_to(edit self, capacity: Size) {
  claim @capacity() == max(capacity, (old self).capacity())
  claim every task: TaskId { @array_of(task) == (old self).array_of(task) }

  @links.grow_to(capacity, Link {})
}

fn PriorityArrays.side_of(self, array: Array) -> Side {
  match array {
    :active => @active
    :expired => 1 - @active
  }
}

internal fn PriorityArrays.is_empty(self, array: Array) -> Bool {
  claim result == every task: TaskId { @array_of(task) != array }

  @bitmaps[@side_of(array)] == 0
}

internal fn PriorityArrays.array_of(self, task: TaskId) -> Array? {
  side = try (try @links.get(task)).side
  if side == @active { :active } else { :expired }
}

// The task at the front of the most urgent active queue.
internal fn PriorityArrays.first(self) -> TaskId? {
  claim (result is none) == @is_empty(:active)
  claim if result is some(task) {
    @array_of(task) == :active and every other: TaskId {
      if other != task and @array_of(other) == :active { @is_ahead(task, other) }
    }
  }

  if @is_empty(:active) { return none }
  @queues[@active][@bitmaps[@active].trailing_zeros()].first
}

// The task at the back of the least urgent active queue.
internal fn PriorityArrays.last(self) -> TaskId? {
  claim (result is none) == @is_empty(:active)
  claim if result is some(task) {
    @array_of(task) == :active and every other: TaskId {
      if other != task and @array_of(other) == :active { @is_ahead(other, task) }
    }
  }

  if @is_empty(:active) { return none }
  proof highest_bit(@bitmaps[@active])
  @queues[@active][63 - @bitmaps[@active].leading_zeros()].last
}

// Puts a task at the back of a queue.
internal fn PriorityArrays.push(edit self, task: TaskId, priority: Priority, array: Array) {
  require task < @links.size, @array_of(task) is none

  claim @capacity() == (old self).capacity()
  claim @array_of(task) == array and @ticket(task).priority == priority
  claim @only_moved(task, old self)
  claim every other: TaskId {
    if other != task and @array_of(other) == array and @ticket(other).priority == priority {
      @is_ahead(other, task)
    }
  }

  side = @side_of(array)
  bit = u64(1) << priority
  proof one_bit(@bitmaps[side], priority)
  spec turn = if has_bit(@bitmaps[side], priority) {
    @ticket(@queues[side][priority].last).turn + 1
  } else {
    0
  }

  edit queue = @queues[side][priority]
  if (@bitmaps[side] & bit) == 0 { queue.first = task } else { @links[queue.last].next = task }
  queue.last = task
  @bitmaps[side] |= bit
  @links[task].side = side
  @links[task].ticket = proof_only(Ticket { priority, turn })
}

// Removes the task that `first` returns.
internal fn PriorityArrays.remove_first(edit self) {
  require not @is_empty(:active)

  claim @capacity() == (old self).capacity()
  claim (old self).first() is some(task) and @array_of(task) is none and @only_moved(task, old self)

  priority = @bitmaps[@active].trailing_zeros()
  proof lowest_bit(@bitmaps[@active])
  proof one_bit(@bitmaps[@active], priority)
  edit queue = @queues[@active][priority]
  edit link = @links[queue.first]
  if queue.first == queue.last { @bitmaps[@active] &= ~(u64(1) << priority) }
  queue.first = link.next
  link.side = none
}

internal fn PriorityArrays.swap(edit self) {
  claim @capacity() == (old self).capacity()
  claim every task: TaskId {
    @array_of(task) == match (old self).array_of(task) {
      none => none
      some(:active) => some(Array.expired)
      some(:expired) => some(Array.active)
    }
  }

  @active = 1 - @active
}

internal spec fn PriorityArrays.capacity(self) -> Int { @links.size }

internal spec fn PriorityArrays.ticket(self, task: Int) -> Ticket {
  if @links.get(task) is some(link) { link.ticket } else { Ticket { priority: 0, turn: 0 } }
}

// Whether a is more urgent than b, or is as urgent and was queued before it.
internal spec fn PriorityArrays.is_ahead(self, a: Int, b: Int) -> Bool {
  @ticket(a).priority < @ticket(b).priority
    or (@ticket(a).priority == @ticket(b).priority and @ticket(a).turn < @ticket(b).turn)
}

// Whether every other task is where it was before.
internal spec fn PriorityArrays.only_moved(self, task: TaskId, before: PriorityArrays) -> Bool {
  every other: TaskId {
    other == task
      or (@array_of(other) == before.array_of(other) and @ticket(other) == before.ticket(other))
  }
}

spec fn PriorityArrays.is_in(self, task: Int, side: Int, priority: Int) -> Bool {
  @links.get(task) is some(link)
    and link.side is some(own)
    and own == side
    and link.ticket.priority == priority
}

// Whether a task's turn lies between those of its queue's ends, and its link leads to the next
// turn.
spec fn PriorityArrays.is_linked(self, task: Int, side: Side, priority: Int) -> Bool {
  if not (0 <= task < @links.size and 0 <= priority < priority_count) { return false }
  queue = @queues[side][priority]
  next = @links[task].next
  turn = @ticket(task).turn
  has_bit(@bitmaps[side], priority)
    and @ticket(queue.first).turn <= turn <= @ticket(queue.last).turn
    and (task == queue.last or (@is_in(next, side, priority) and @ticket(next).turn == turn + 1))
}

proof fn lowest_bit(bitmap: u64) {
  claim if bitmap != 0 {
    bitmap.trailing_zeros() < 64 and has_bit(bitmap, bitmap.trailing_zeros())
  } by bits

  claim every k in 0..64 {
    if has_bit(bitmap, k) { bitmap.trailing_zeros() <= k }
  } by bits
}

proof fn highest_bit(bitmap: u64) {
  claim if bitmap != 0 {
    bitmap.leading_zeros() < 64 and has_bit(bitmap, 63 - bitmap.leading_zeros())
  } by bits

  claim every k in 0..64 {
    if has_bit(bitmap, k) { k <= 63 - bitmap.leading_zeros() }
  } by bits
}

proof fn one_bit(bitmap: u64, at: Int) {
  require 0 <= at < 64

  claim has_bit(bitmap, at) == ((bitmap & (u64(1) << at)) != 0) by bits
  claim every k in 0..64 {
    has_bit(bitmap | (u64(1) << at), k) == (has_bit(bitmap, k) or k == at)
  } by bits

  claim every k in 0..64 {
    has_bit(bitmap & ~(u64(1) << at), k) == (has_bit(bitmap, k) and k != at)
  } by bits
}
