// The active and expired arrays. Each has a queue for every priority, and a bitmap of the queues
// that aren't empty. The queues are linked through a table with one entry for each task.

import ./policy { Priority, priority_count }

// A task's place in the table, counted from 0.
pub type TaskId = u32

pub type Array = active | expired

// The two arrays stay where they are in memory, and trade roles.
type Side = u8 where it <= 1

// Means nothing unless the queue's bit is set.
type Queue { first: TaskId = 0, last: TaskId = 0 }

// side is none unless the task is in a queue, and next means nothing if it's the last one there.
type Link { next: TaskId = 0, side: Side? = none }

internal type PriorityArrays {
  active: Side = 0,
  bitmaps: [u64; 2] = [0; 2],
  queues: [[Queue; priority_count]; 2] = [[Queue {}; priority_count]; 2],
  links: List<Link> = [],
}

internal fn PriorityArrays.new() -> PriorityArrays { PriorityArrays {} }

// Makes room for the tasks below capacity.
internal fn PriorityArrays.grow_to(edit self, capacity: Size) { @links.grow_to(capacity, Link {}) }

fn PriorityArrays.side_of(self, array: Array) -> Side {
  match array {
    :active => @active
    :expired => 1 - @active
  }
}

internal fn PriorityArrays.is_empty(self, array: Array) -> Bool { @bitmaps[@side_of(array)] == 0 }

internal fn PriorityArrays.array_of(self, task: TaskId) -> Array? {
  side = try (try @links.get(task)).side
  if side == @active { :active } else { :expired }
}

// The task at the front of the most urgent active queue.
internal fn PriorityArrays.first(self) -> TaskId? {
  if @is_empty(:active) { return none }
  @queues[@active][@bitmaps[@active].trailing_zeros()].first
}

// Puts a task at the back of a queue.
internal fn PriorityArrays.push(edit self, task: TaskId, priority: Priority, array: Array) {
  require task < @links.size, @array_of(task) is none

  side = @side_of(array)
  bit = u64(1) << priority
  edit queue = @queues[side][priority]
  if (@bitmaps[side] & bit) == 0 { queue.first = task } else { @links[queue.last].next = task }
  queue.last = task
  @bitmaps[side] |= bit
  @links[task].side = side
}

// Removes the task that `first` returns.
internal fn PriorityArrays.remove_first(edit self) {
  require not @is_empty(:active)

  priority = @bitmaps[@active].trailing_zeros()
  edit queue = @queues[@active][priority]
  edit link = @links[queue.first]
  if queue.first == queue.last { @bitmaps[@active] &= ~(u64(1) << priority) }
  queue.first = link.next
  link.side = none
}

internal fn PriorityArrays.swap(edit self) { @active = 1 - @active }
