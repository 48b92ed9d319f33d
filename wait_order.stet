// The tasks of each array in the order that their waits for the processor began, so that the
// longest wait can be found without a walk.

import ./priority_arrays { Array, PriorityArrays, TaskId }

// Tasks of equal priority keep the order that they joined in, so one priority is all that's needed.
const only_priority = 0

internal type WaitOrder { queues: PriorityArrays }
  claim every task: TaskId {
    if @array_of(task) is not none { @queues.ticket(task).priority == only_priority }
  }

internal fn WaitOrder.new() -> WaitOrder {
  claim result.capacity() == 0

  WaitOrder { queues: PriorityArrays.new() }
}

// Makes room for the tasks below capacity.
internal fn WaitOrder.grow_to(edit self, capacity: Size) {
  claim @capacity() == max(capacity, (old self).capacity())
  claim every task: TaskId { @array_of(task) == (old self).array_of(task) }
  claim every task: TaskId { @turn(task) == (old self).turn(task) }

  @queues.grow_to(capacity)
}

// The task that has waited longest in an array, or none if that's empty.
internal fn WaitOrder.longest_waiter(self, array: Array) -> TaskId? {
  claim (result is none) == every task: TaskId { @array_of(task) != array }
  claim if result is some(task) {
    @array_of(task) == array and every other: TaskId {
      if other != task and @array_of(other) == array { @turn(task) < @turn(other) }
    }
  }

  @queues.first(array)
}

// Begins a task's wait, which is then the newest in its array.
internal fn WaitOrder.begin(edit self, task: TaskId, array: Array) {
  claim @array_of(task) == array and @is_newest(task) and @only_moved(task, old self)

  @queues.push(task, only_priority, array)
}

// Ends a task's wait and begins another, in the same array.
internal inline fn WaitOrder.restart(edit self, task: TaskId) {
  claim @array_of(task) == (old self).array_of(task) and @only_moved(task, old self)
  claim @array_of(task) is none or @is_newest(task)

  @queues.move_to_back(task, only_priority)
}

internal fn WaitOrder.end(edit self, task: TaskId) {
  claim @array_of(task) is none and @only_moved(task, old self)

  @queues.remove(task)
}

// Follows a swap of the two arrays.
internal fn WaitOrder.swap(edit self) {
  claim @capacity() == (old self).capacity()
  claim every task: TaskId { @turn(task) == (old self).turn(task) }
  claim every task: TaskId {
    @array_of(task) == match (old self).array_of(task) {
      none => none
      some(:active) => some(Array.expired)
      some(:expired) => some(Array.active)
    }
  }

  @queues.swap()
}

internal spec fn WaitOrder.capacity(self) -> Int { @queues.capacity() }

// The array that a task is waiting in, or none if it isn't waiting.
internal spec fn WaitOrder.array_of(self, task: TaskId) -> Array? { @queues.array_of(task) }

// Within an array, a wait that began later has a higher turn.
internal spec fn WaitOrder.turn(self, task: TaskId) -> Int { @queues.ticket(task).turn }

// Whether two tasks wait in the same array, and a's wait began before b's.
internal spec fn WaitOrder.began_before(self, a: TaskId, b: TaskId) -> Bool {
  @array_of(a) is not none and @array_of(a) == @array_of(b) and @turn(a) < @turn(b)
}

internal spec fn WaitOrder.is_newest(self, task: TaskId) -> Bool {
  every other: TaskId {
    if other != task and @array_of(other) == @array_of(task) { @turn(other) < @turn(task) }
  }
}

// Whether every other task is where it was before.
internal spec fn WaitOrder.only_moved(self, task: TaskId, before: WaitOrder) -> Bool {
  @capacity() == before.capacity() and every other: TaskId {
    other == task
      or (@array_of(other) == before.array_of(other) and @turn(other) == before.turn(other))
  }
}
