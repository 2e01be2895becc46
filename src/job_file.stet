// Tells whether a stream leads to the job, and whether the job changes during a run.
import file_details
import io
import tasks
import unix { Metadata }

// This is longer than one step of the clock that gives files their times, except on a FAT disk.
const disk_tick = 20ms

// The job's name, and the file that it led to when the run began.
pub type Watch { name: Path, began: Metadata }

pub fn Watch.new(name: Path, job: io.File) -> Watch {
  began = file_details.metadata_of(job)

  // An edit in the same tick gets the same time, so it has to be over before the reads begin.
  _ = tasks.sleep(disk_tick)
  Watch { name, began }
}

// Ends as `work` does, unless the job has changed by then. An old version's refusal is no more use
// than its restart.
pub fn Watch.fail_if_touched<T: Owned, E>(self, work: fn() -> T fails E | io.Error) -> T
    fails E | io.Error {
  answer = work() catch e {
    @check()
    fail e
  }

  @check()
  answer
}

// An edit can keep a file's size and put its modification time back, but it can't put back the time
// of its last status change.
fn Watch.check(self) {
  is_untouched = look_up(@name) is some(now)
    and is_same(now, @began)
    and (now.size, now.modified, now.changed) == (@began.size, @began.modified, @began.changed)
  if not is_untouched { fail io.error(@name, :changed) }
}

// Whether the stream leads to a regular file that has one of these names. If the disk fails
// to say, the safe answer is that it does.
pub fn may_lead_to(stream: Path, names: [Path]) -> Bool {
  {
    file = look_up(stream) else return false
    file.kind == :file and names.any(name => look_up(name) is some(found) and is_same(found, file))
  } catch _ {
    true
  }
}

// Returns none if the name leads nowhere, as when it's too long or its folder is locked.
fn look_up(name: Path) -> Metadata? {
  file_details.metadata(name, follow: true) catch io.Error { reason: :invalid | :denied, .. } {
    none
  }
}

fn is_same(first: Metadata, second: Metadata) -> Bool {
  (first.device, first.inode) == (second.device, second.inode)
}
