// The tasks that have been set or closed, but aren't yet like that on disk.
import shared_state { SharedState, Table, Visitor }
import ./grading { Task, TaskName }

pub shared port Pending = SharedState<Changes>

pub type Changes { by_name: Table<TaskName, Task> = Table() }

fn Changes.visit_tables(edit self, edit visitor: Visitor) { @by_name.visit(edit visitor) }

pub fn new() -> SharedState<Changes> { shared_state.new(Changes {}, Changes.visit_tables) }

// Does nothing if the task already has a change waiting, since the saver may be writing that one.
pub fn Changes.propose(edit self, name: TaskName, task: Task) {
  if not @has(name) { @by_name.put(name, task) }
}

pub fn Changes.has(self, name: TaskName) -> Bool { @by_name.has(name) }

pub fn Changes.names(self) -> List<TaskName> { @by_name.keys() }

pub fn Changes.task(self, name: TaskName) -> Task { @by_name.at(name) }

pub fn Changes.mark_saved(edit self, name: TaskName) { @by_name.remove(name) }
