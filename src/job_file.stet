// Tells whether the job changes during a run.
import file_details
import io
import tasks
import unix { Metadata }

// This is longer than one step of the clock that gives files their times, except on a FAT disk.
const disk_tick = 20ms

// The open job, with its name and how it was when the run began.
pub type WatchedJob { pub readonly file: io.File, name: Path, began: Metadata }

pub fn WatchedJob.new(name: Path, take file: io.File) -> WatchedJob {
  began = file_details.metadata_of(file)

  // An edit in the same tick gets the same time, so it has to be over before the reads begin.
  _ = tasks.sleep(disk_tick)
  WatchedJob { file, name, began }
}

// Ends as `work` does, unless the job has changed by then. An old version's refusal is no more use
// than its restart. Each run has one of these, around all that it reads and writes.
pub fn WatchedJob.with_last_look<E>(self, work: fn() fails E | io.Error) fails E | io.Error {
  work() catch e {
    @fail_if_changed()
    fail e
  }

  @fail_if_changed()
}

// An edit can keep a file's size and put its modification time back, but it can't put back the time
// of its last status change.
pub fn WatchedJob.fail_if_changed(self) {
  is_untouched = look_up(@name) is some(now)
    and (now.device, now.inode) == (@began.device, @began.inode)
    and (now.size, now.modified, now.changed) == (@began.size, @began.modified, @began.changed)
  if not is_untouched { fail io.error(@name, :changed) }
}

// Returns none if the name leads nowhere, as when it's too long or its folder is locked.
pub fn look_up(name: Path) -> Metadata? {
  file_details.metadata(name, follow: true) catch io.Error { reason: :invalid | :denied, .. } {
    none
  }
}
