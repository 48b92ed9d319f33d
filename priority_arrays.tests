fn drain(edit arrays: PriorityArrays) -> List<TaskId> {
  var order = List<TaskId>()
  while arrays.first() is some(task) {
    order.push(task)
    arrays.remove(task)
  }

  order
}

test "tasks come out by priority, then by arrival, and expired ones only after a swap" {
  var arrays = PriorityArrays.new()
  arrays.grow_to(5)
  arrays.push(0, 39, :active)
  arrays.push(1, 0, :expired)
  arrays.push(4, 7, :active)
  arrays.push(2, 7, :active)
  arrays.push(3, 0, :active)
  expect drain(edit arrays) == [3, 4, 2, 0]
  arrays.swap()
  expect drain(edit arrays) == [1]
}

test "a task can be removed from the front, the middle or the back of its queue" {
  (first, second) = (u32(each(0..4)), u32(each(0..4)))
  var arrays = PriorityArrays.new()
  arrays.grow_to(5)
  for task in 0..4 { arrays.push(u32(task), 7, :active) }
  arrays.remove(first)
  arrays.remove(second)
  arrays.push(4, 7, :active)
  all: List<TaskId> = [0, 1, 2, 3, 4]
  expect drain(edit arrays) == all.filter(task => task != first and task != second)
}

type Few = TaskId where it < 8

type Step =
  | push(Few, Priority, Array)
  | remove_first
  | remove(Few)
  | move_to_back(Few, Priority)
  | swap

data Entry { task: TaskId, priority: Priority, array: Array }

test "the arrays agree with a list that's searched from the start" (steps: List<Step>) {
  var arrays = PriorityArrays.new(), model = List<Entry>()
  arrays.grow_to(8)
  for step in steps {
    match step {
      :push(task, priority, array) => if not model.any(entry => entry.task == task) {
        arrays.push(task, priority, array)
        model.push(Entry { task, priority, array })
      }
      :remove_first => if arrays.first() is some(task) {
        arrays.remove(task)
        model.retain(entry => entry.task != task)
      }
      :remove(task) => {
        arrays.remove(task)
        model.retain(entry => entry.task != task)
      }
      :move_to_back(task, priority) => {
        arrays.move_to_back(task, priority)
        if model.find_where(entry => entry.task == task) is some(at) {
          entry = model.remove(at)
          model.push(Entry { ..entry, priority })
        }
      }
      :swap => {
        arrays.swap()
        for edit entry in model {
          entry.array = if entry.array is :active { :expired } else { :active }
        }
      }
    }

    active = model.filter(entry => entry.array is :active)
    expect arrays.first() == active.min_by(entry => entry.priority)?.task
    var rest = copy arrays
    expect drain(edit rest) == active.sorted_by(entry => entry.priority).map(entry => entry.task)
    expired = model.filter(entry => entry.array is :expired)
    expect arrays.first(:expired) == expired.min_by(entry => entry.priority)?.task
    expect arrays.is_empty(:expired) == expired.is_empty()
    for task in 0..=8 {
      expect arrays.array_of(u32(task)) == model.first_where(entry => entry.task == task)?.array
    }
  }
}
