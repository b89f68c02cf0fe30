// Saves full containers in the background, so that a backup goes on while the disk syncs them.
import tasks
import ./container { ContainerId, OpenContainer }
import ./store { Store }

// This many saves may be under way, most of them waiting for a sync.
const saves_at_once = 6

const submitted = tasks.Notify.new()
const progressed = tasks.Notify.new()

pub locked port Outbox = Backlog

default Outbox = Backlog()

pub port type Backlog {
  waiting: Deque<OpenContainer?> = Deque(),  // A none tells one of the saver's tasks to stop.
  unsaved: Set<ContainerId> = Set(),
  unwritten_bytes: Int = 0,
}
  // A container counts as unsaved until the saver says otherwise.
  claim every method except [note_saved] {
    every id in old @unsaved { @unsaved.has(id) }
  }

pub fn Backlog.new() -> Backlog { Backlog {} }

internal fn Backlog.put(edit self, take job: OpenContainer?) {
  claim if job is some(filled) { @unsaved.has(filled.id) }
  claim @waiting.items() == (old @waiting).items() + [job]

  if job is some(filled) {
    @unsaved.add(filled.id)
    @unwritten_bytes += filled.size
  }

  @waiting.push_back(job)
  submitted.wake_all()
}

internal fn Backlog.take_job(edit self) -> OpenContainer?? { @waiting.pop_front() }

internal fn Backlog.note_written(edit self, size: Size) {
  @unwritten_bytes -= size
  progressed.wake_all()
}

internal fn Backlog.note_saved(edit self, id: ContainerId) {
  claim every other in old @unsaved { @unsaved.has(other) == (other != id) }

  @unsaved.swap_remove(id)
  progressed.wake_all()
}

internal fn Backlog.is_saved(self, id: ContainerId) -> Bool { not @unsaved.has(id) }

internal fn Backlog.is_all_saved(self) -> Bool {
  claim if result {
    every id: ContainerId { not @unsaved.has(id) }
  }

  @unsaved.size == 0
}

internal fn Backlog.bytes_held(self) -> Int { @unwritten_bytes }

pub fn submit(take filled: OpenContainer) {
  claim Outbox.put(some(filled)) called

  Outbox.put(filled)
}

// Saves what's submitted, until `finish` is called.
pub fn save_all(target: Store) {
  tasks.each_index(saves_at_once, _ => {
    while next_job() is some(filled) {
      (id, size) = (filled.id, filled.size)
      target.save_container(filled, () => Outbox.note_written(size))
      Outbox.note_saved(id)
    }
  })
}

fn next_job() -> OpenContainer? {
  :ok(job) = take submitted.wait_for_item(() => Outbox.take_job()) else fail NoAnswer {}
  job
}

// Waits until a container that has been submitted can be read from its file.
pub fn wait_for(id: ContainerId) {
  if not progressed.wait_until(forever, () => Outbox.is_saved(id)) { fail NoAnswer {} }
}

// Waits until the containers that are still in memory have at most this many bytes.
pub fn wait_for_room(limit: Size) {
  if not progressed.wait_until(forever, () => Outbox.bytes_held() <= limit) { fail NoAnswer {} }
}

// Waits until every container that was submitted is durable, and ends `save_all`.
pub fn finish() {
  claim if succeeds { Outbox.is_all_saved returned true }

  if not progressed.wait_until(forever, () => Outbox.is_all_saved()) { fail NoAnswer {} }
  for _ in 0..saves_at_once { Outbox.put(none) }
}
