// What the benchmarks save, and how they print a time.

// States run from half of the mean size to one and a half times it.
pub fn state_of(id: Int, step: Int, mean_size: Size) -> List<u8> {
  state_of_size(id, step, mean_size / 2 + mean_size * (id * 37 % 101) / 100)
}

pub fn state_of_size(id: Int, step: Int, size: Size) -> List<u8> {
  seed = u32.wrap(id * 1000 + step)
  List.filled_by(size, at => u8.wrap(((u32.wrap(at) +% seed) *% 2_654_435_761) >> 24))
}

pub fn print_time(what: Str, bytes: Int, time: Duration) {
  speed = F64(bytes) / time.float_seconds() / 1e9
  Console.print("{what}: {bytes >> 20} MiB in {time.ms()} ms, {speed.to_fixed(1)} GB/s")
}
