// The tasks of each array in the order that their waits for the processor began, so that the
// longest wait can be found without a walk.

import ./priority_arrays { Array, PriorityArrays, TaskId }

// Tasks of equal priority keep the order that they joined in, so one priority is all that's needed.
const only_priority = 0

internal type WaitOrder { queues: PriorityArrays }
  claim every task: TaskId {
    if @array_of(task) is not none { @queues.ticket(task).priority == only_priority }
  }

internal fn WaitOrder.new() -> WaitOrder {
  claim result.capacity() == 0

  WaitOrder { queues: PriorityArrays.new() }
}

// Makes room for the tasks below capacity.
internal fn WaitOrder.grow_to(edit self, capacity: Size) { @queues.grow_to(capacity) }

// The task that has waited longest in an array, or none if that's empty.
internal fn WaitOrder.longest_waiter(self, array: Array) -> TaskId? { @queues.first(array) }

// Begins a task's wait, which is then the newest in its array.
internal fn WaitOrder.begin(edit self, task: TaskId, array: Array) {
  @queues.push(task, only_priority, array)
}

// Ends a task's wait and begins another, in the same array.
internal inline fn WaitOrder.restart(edit self, task: TaskId) {
  @queues.move_to_back(task, only_priority)
}

internal fn WaitOrder.end(edit self, task: TaskId) { @queues.remove(task) }

// Follows a swap of the two arrays.
internal fn WaitOrder.swap(edit self) { @queues.swap() }

internal spec fn WaitOrder.capacity(self) -> Int { @queues.capacity() }

// The array that a task is waiting in, or none if it isn't waiting.
internal spec fn WaitOrder.array_of(self, task: TaskId) -> Array? { @queues.array_of(task) }

// Whether two tasks wait in the same array, and a's wait began before b's.
internal spec fn WaitOrder.began_before(self, a: TaskId, b: TaskId) -> Bool {
  @array_of(a) is not none and @array_of(a) == @array_of(b) and @queues.is_ahead(a, b)
}
