// Lets a test change the simulated machine's disk, as another program would.
import io
import server/scenarios { main_host }

pub fn on_disk(change: fn() fails io.Error) {
  main_host().run_function(() => change() catch e { panic("the disk couldn't be changed: {e}") })
}
