// Tells whether a name or a stream leads to the job.
import file_details
import io
import unix { Metadata }

// Whether the stream leads to a regular file that has one of these names. If the disk fails
// to say, the safe answer is that it does.
pub fn may_lead_to(stream: Path, names: [Path]) -> Bool {
  {
    file = look_up(stream) else return false
    file.kind == :file and names.any(name => look_up(name) is some(found) and is_same(found, file))
  } catch _ {
    true
  }
}

// Returns none if the name leads nowhere, as when it's too long or its folder is locked.
fn look_up(name: Path) -> Metadata? {
  file_details.metadata(name, follow: true) catch io.Error { reason: :invalid | :denied, .. } {
    none
  }
}

fn is_same(first: Metadata, second: Metadata) -> Bool {
  (first.device, first.inode) == (second.device, second.inode)
}
