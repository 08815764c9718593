import unix { Process }

// The most memory that this process has held at once.
pub fn peak_bytes() -> Int {
  :ok(_, _, peak) = Process.resource_usage() else panic("can't read the peak memory")
  peak
}
