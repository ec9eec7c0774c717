import system { FakeDisk }

with Fs, Disk, FileInfo, FileControl = FakeDisk.new()

fn sealed(size: Size) -> List<u8> {
  var bytes = List.filled_by(size, at => u8.wrap(at * at / 7))
  bytes.put_le32(crc.crc32c(0, bytes))
  bytes
}

fn source_of(bytes: [u8], is_file: Bool) -> Source {
  if not is_file { return of(copy bytes) }
  io.save("index", bytes)
  open("index", 128)
}

type Way = load | sweep | copy_out

fn Source.read_all_of(edit self, bytes: [u8], reads: [(Way, u16, u8)]) {
  for (way, place, most) in reads {
    at = Int(place) % bytes.size
    wanted = bytes[at..].first_items(most)
    match way {
      :load => @load(at, wanted.size)
      :sweep => @sweep(at, wanted.size)
      :copy_out => {
        expect @copy_out(at, wanted.size) == wanted
        continue
      }
    }

    expect @loaded(at).starts_with(wanted) and bytes[at..].starts_with(@loaded(at))
  }
}

test "reads in any order give the file's bytes" (size: u16, reads: List<(Way, u16, u8)>) {
  bytes = sealed(size % 1000)
  var source = source_of(bytes, each(true, false))
  source.read_all_of(bytes, reads)
  source.finish()
}

test "a flipped bit is noticed, whatever was read" (bit: u16, reads: List<(Way, u16, u8)>) {
  var bytes = sealed(700)
  bytes[Int(bit / 8) % bytes.size] ^= u8(1) << (bit % 8)
  var source = source_of(bytes, each(true, false))
  source.read_all_of(bytes, reads)
  expect source.finish() fails Damaged {}
}

test "a large file, which is swept in longer reads, is checked all through" {
  var bytes = sealed(17_000), whole = source_of(bytes, true)
  expect whole.sweep_bytes == 256
  whole.finish()

  bytes[each(0, 255, 256, 9_000, 16_999, 17_003)] ^= 1
  var damaged = source_of(bytes, true)
  expect damaged.finish() fails Damaged {}
}

test "a read past the end is refused" {
  var source = source_of(sealed(300), each(true, false))
  expect source.load(300, 5) fails Damaged {}
  expect source.sweep(1000, 0) fails Damaged {}
  expect source.copy_out(1, 1 << 50) fails Damaged {}
}

test "a file that's changed in place while it's read is refused" {
  var source = source_of(sealed(300), true)
  io.open_to_write("index").resize(each(10, 400))
  expect source.finish() fails io.Error { reason: :changed, .. }
}
