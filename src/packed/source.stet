// An index's file, seen through one small window.
//
// Every search checks the whole file against the CRC-32C in its last four bytes. Doing that in a
// window that stays in the cache is several times quicker than reading the file into memory. So
// bytes are used before they're checked, and nothing may be printed until `finish` has returned.
import crc
import io
import ./damage { Damaged }

pub const checksum_size = 4

// A read is quickest if it starts at a multiple of this.
const alignment = 64

data Opened { file: io.File, stat: io.Stat }

pub type Source {
  opened: Opened?,  // There's none if the window has the whole file.
  pub readonly size: Size,
  // How much is read at a time.
  sweep_bytes: Size = 0,
  load_bytes: Size = 0,
  // The window has the file's bytes from start up to end.
  window: List<u8>,
  start: Size = 0,
  end: Size,
  // This is the checksum of the bytes up to `summed`.
  sum: u32 = 0,
  summed: Size = 0,
}

pub fn of(take bytes: List<u8>) -> Source {
  size = bytes.size
  Source { opened: none, size, window: bytes, end: size }
}

pub fn open(path: Path, least_sweep: Size = 32 * 1024) -> Source {
  require least_sweep >= alignment

  file = io.open(path)
  stat = file.stat()
  if stat.kind is not :file or stat.size == 0 { return of(file.read_all()) }  // Such as a pipe.
  size = Size(stat.size)

  // A larger window takes fewer reads to sweep with, but more page faults to set up.
  sweep_bytes = if size > 128 * least_sweep { 2 * least_sweep } else { least_sweep }
  Source {
    opened: Opened { file, stat },
    size,
    sweep_bytes,
    load_bytes: least_sweep / 8,
    window: [],
    end: 0,
  }
}

// Returns the bytes from a position that was just loaded, as far as the window goes.
pub fn Source.loaded(self, at: Size) -> [u8] { @window[at - @start..@end - @start] }

// Moves the window, if need be, to have these bytes.
pub inline fn Source.load(edit self, at: Size, count: Size) {
  if at < @start or at + count > @end { @fill(at, at + count, @load_bytes) }
}

// Does what `load` does, but first sums all that comes before. That saves reading bytes twice, for
// a caller that goes through the file in order.
pub inline fn Source.sweep(edit self, at: Size, count: Size) {
  if at + count > @summed { @sum_through(at, count) }
  @load(at, count)
}

fn Source.sum_through(edit self, at: Size, count: Size) {
  last = @size - checksum_size
  loop {
    end = min(@end, last)
    if @start <= @summed < end {
      @sum = crc.crc32c(@sum, @window[@summed - @start..end - @start])
      @summed = end
    }

    if @summed >= min(at + count, last) { return }
    if at <= @summed {
      @fill(at, at + count, @sweep_bytes)
    } else {
      @fill(@summed, @summed, @sweep_bytes)
    }
  }
}

// Reads at least the bytes from `first` up to `needed`, and `usual` bytes if that's more.
fn Source.fill(edit self, first: Size, needed: Int, usual: Size) {
  if needed > @size { fail Damaged {} }
  opened = @opened else panic("a window with no file has every byte")
  start = first - first % alignment
  end = min(max(needed, start + usual), @size)
  @window.grow_to(end - start, 0)
  (@start, @end) = (start, start)
  if opened.file.read_at(start, edit @window[..end - start]) < end - start {
    fail opened.file.error(:changed)
  }

  @end = end
}

// Returns a copy of some bytes, which are summed on the way.
pub fn Source.copy_out(edit self, at: Size, count: Size) -> List<u8> {
  if at + count > @size { fail Damaged {} }
  var bytes = List<u8>()
  bytes.reserve_exact(count)
  while bytes.size < count {
    @sweep(at + bytes.size, 1)
    bytes.extend(@loaded(at + bytes.size).first_items(count - bytes.size))
  }

  bytes
}

// Sums the rest, and fails unless the whole file is sound.
pub fn Source.finish(edit self) {
  if @size < checksum_size { fail Damaged {} }
  last = @size - checksum_size
  @sweep(last, checksum_size)
  if @opened is some(opened) and opened.file.stat() != opened.stat {
    fail opened.file.error(:changed)
  }

  if @loaded(last).load_le32(0) != @sum { fail Damaged {} }
}
