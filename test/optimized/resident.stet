// Reads how much memory the process really has.
import io

// Returns one of Linux's figures for this process: VmRSS is its memory, and VmHWM the most so far.
pub fn memory(name: Str) -> Int {
  status = io.read("/proc/self/status").utf8_lossy()
  line = status.lines().first_where(line => line.starts_with(name)) else panic("there's no {name}")
  1024 * (line.words().get(1)?.to_int() else panic("{name} isn't a number"))
}
