// Checks a large run's answer, and the time and memory that it really takes.

import io
import runtime
import unix

pub data WrongAnswer { name: Text }
pub data TooSlow { name: Text, limit: Duration }
pub data TooMuchMemory { peak_bytes: Int, limit: Int }

// Logs the CPU time that `is_right` took, and returns it. If that fails, its answer is wrong.
pub fn check<E>(name: Str, time_limit: Duration?, is_right: fn() -> Bool fails E) -> Duration {
  start = cpu_time()
  if not (is_right() catch _ { false }) { fail WrongAnswer { name } }
  taken = cpu_time() - start
  Log.line("{name}: {taken}")
  if time_limit is some(limit) and taken > limit { fail TooSlow { name, limit } }
  taken
}

// The time that's promised for 200,000 records a side by keys, which is for an optimized build.
pub fn time_limit_by_keys() -> Duration? {
  if is_development_build() { none } else { 10s }
}

pub fn is_development_build() -> Bool { runtime.read(:development_build) == 1 }

// The peak is of the whole run so far, and can only be read on Linux.
pub fn check_peak_memory(limit: Int) {
  if unix.Process.system() != :linux { return }
  peak_bytes = peak_memory()
  Log.line("at most {peak_bytes} bytes, of {limit} that are allowed")
  if peak_bytes > limit { fail TooMuchMemory { peak_bytes, limit } }
}

// `resource_usage` has a peak too, but that can include the program that started this one.
pub fn peak_memory() -> Int {
  status = io.read_text("/proc/self/status")
  kilobytes = status.cut_text("VmHWM:").1?.words().first()?.to_int()
  1024 * (kilobytes else panic("Linux reports a process's peak memory"))
}

fn cpu_time() -> Duration { unix.Process.read_clock(:thread) / 1000 * 1us }
