// What the running program has really used so far.

import io
import unix

pub fn cpu_time() -> Duration { unix.Process.read_clock(:thread) / 1000 * 1us }

// `resource_usage` has a peak too, but that can include the program that started this one.
pub fn peak_memory() -> Int {
  status = io.read_text("/proc/self/status")
  kilobytes = status.cut_text("VmHWM:").1?.words().first()?.to_int()
  1024 * (kilobytes else panic("Linux reports a process's peak memory"))
}
