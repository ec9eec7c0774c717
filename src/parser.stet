// Turns a dictionary's lines into records, a piece of the file at a time. Ordinary lines are split
// by vector code, which leaves any line that it's unsure of to `add_any_line`.
import masks
import ./dictionary { Invalid, Label, Mistake }
import ./records { Records }
import ./sound

// An ordinary line ends within this many bytes, and its word within half as many.
const line_bytes = 64
const word_bytes = 32

// How far the vector code may read past a line's start, or write past a record's.
const reach = 2 * line_bytes

const slot_count = 1 << 12

pub type Parser {
  records: Records = Records {},
  used: Size = 0,  // The pool has spare room after this.
  line_count: Size = 0,
  known: Map<Text, Label> = Map(),  // By each way that a sound was written, and by its joined form.
  // A hash table of the short sounds with short labels. A slot is a key plus the label's byte.
  // No key has a comment's mark, so a field that's found here needs no other check.
  slots: List<u64>,
  key_count: Size = 0,
  labels: List<Label> = [],  // Scratch space.
}

pub fn Parser.new(expected_bytes: Size) -> Parser {
  var parser = Parser { slots: List.filled(slot_count, 0) }
  parser.records.pool.reserve(expected_bytes)
  parser.records.words.reserve(expected_bytes / 16)
  parser
}

pub fn parse(file: [u8]) -> Records fails Invalid {
  var parser = Parser.new(file.size)
  parser.add_lines(file)
  parser.finish()
}

// Takes whole lines. Only the file's last one may lack its line feed.
pub fn Parser.add_lines(edit self, text: [u8]) fails Invalid {
  var at: Size = 0
  while at < text.size {
    before = @records.words.size
    at = add_ordinary_lines(text, at, @slots, edit @records.pool, edit @used, edit @records.words)
    @line_count += @records.words.size - before + 1

    end = at + text[at..].find_or_end('\n')
    line = if end < text.size {
      text[at..end].strip_suffix("\r") else text[at..end]
    } else {
      @records.unended_line = @line_count
      text[at..]
    }

    @add_any_line(dictionary.decode(line)) catch mistake { fail Invalid.line(@line_count, mistake) }
    at = end + 1
  }
}

pub fn Parser.finish(take self) -> Records fails Invalid {
  var done = take @records
  if not done.alphabet.any(written => sound.parse(written)?.kind.beat == :strong) {
    fail Invalid.no_stress_marks
  }

  done.pool.truncate(@used)
  done.pool.grow_by(records.slack, 0)
  done
}

fn Parser.add_any_line(edit self, line: Str) fails Mistake {
  if line.find_in(dictionary.control_characters) is not none { fail :control_character }
  var fields = line.words()
  word = fields.next() else return
  if dictionary.begins_comment_line(word) { return }
  dictionary.check_characters(word)

  @labels.clear()
  while fields.next() is some(field) {
    if @label_in_slots(field) is some(label) {
      @labels.push(label)
      continue
    }

    written = dictionary.before_comment(field)
    if not written.is_empty() {
      label = @label_of(written)
      @labels.push(label)
    }

    if written.size < field.size { break }  // A comment has begun.
  }

  if @labels.is_empty() { fail :no_sounds }
  spelling = dictionary.spelling(word[..dictionary.stem_size(word)])
  edit pool = @records.pool
  pool.truncate(@used)
  pool.grow_by(padding(spelling.size), 0)
  @records.words.push(u64(pool.size))
  pool.extend(spelling)
  pool.push(0)
  for label in reverse @labels { records.put_label(edit pool, label) }
  pool.push(0)
  @used = pool.size
}

inline fn padding(word_size: Size) -> Size { max(records.number_size - 1 - word_size, 0) }

inline fn Parser.label_in_slots(self, field: Str) -> Label? {
  if field.size >= 8 { return none }
  records.short_label(try find(@slots, key_of(field.bytes.load_le64_padded(), field.size)))
}

fn Parser.label_of(edit self, written: Str) -> Label fails Mistake {
  if @label_in_slots(written) is some(label) { return label }
  label = @known.get(written) else @learn(written)

  // A sound may be written in many ways, and a search of the slots only ends at an empty one.
  if written.size < 8 and label < records.short_labels and @key_count < slot_count / 2 {
    key = key_of(written.bytes.load_le64_padded(), written.size)
    var slot = home(key)
    while @slots[slot] != 0 { slot = (slot + 1) % slot_count }
    @slots[slot] = key | u64(records.short_byte(label))
    @key_count += 1
  }

  label
}

// Takes a sound that hasn't been written in this way before.
fn Parser.learn(edit self, written: Str) -> Label fails Mistake {
  dictionary.check_characters(written)
  if dictionary.is_number(written) { fail :stray_number }
  if sound.parse(written) is none { fail :bad_sound }
  joined = sound.joined(written)
  label = copy @known.get_or_insert(joined, Label(@records.alphabet.size))
  if joined != written { @known[written] = label }
  if label == @records.alphabet.size {
    @records.alphabet.push(joined)
    @records.first_lines.push(@line_count)
  }

  label
}

// Moves a sound of one to seven bytes to the top of a word, which drops whatever came after it.
inline fn key_of(bytes: u64, size: Int) -> u64 { bytes <<% (64 - 8 * size) }

inline fn home(key: u64) -> Int { Int((key.swap_bytes() *% 0x9e37_79b9_7f4a_7c15) >> 52) }

inline fn find(slots: [u64], key: u64) -> u8? {
  require slots.size == slot_count

  var slot = home(key)
  while slots[slot] ^ key > 0xff {
    if slots[slot] == 0 { return none }
    slot = (slot + 1) % slot_count
  }

  u8.wrap(slots[slot])
}

// Returns the start of the first line that it didn't add.
simd fn add_ordinary_lines(
  text: [u8],
  start: Size,
  slots: [u64],
  edit pool: List<u8>,
  edit used: Size,
  edit words: List<u64>,
) -> Size {
  require slots.size == slot_count

  var at = start
  while at + reach <= text.size {
    line = text[at..at + reach]
    controls = masks.bitmask_x64(k => ((line[k] < ' ') & (line[k] != '\t')) | (line[k] == 0x7f))
    if controls == 0 { break }
    var end = controls.trailing_zeros()
    if line[end] != '\n' {
      if line[end] != '\r' or line[end + 1] != '\n' { break }
      end += 1
    }

    // Each of these has a bit for each of the line's bytes.
    fields = masks.bitmask_x64(k => line[k] > ' ') & (controls - 1) & ~controls
    sounds = fields & (fields + 1)
    not_ascii = u64(masks.bitmask_x32(k => line[k] >= 0x80))
    is_odd_word = (fields ^ sounds) & (not_ascii | (1 << word_bytes)) != 0
    if line[0] <= ' '
        or dictionary.may_begin_comment(line[0])
        or is_odd_word
        or sounds == 0
        or has_run_of_8(sounds) {
      break
    }

    var word_size = (~fields).trailing_zeros()
    if line[word_size - 1] == ')' { word_size = dictionary.stem_size(line[..word_size]) }

    word_start = used + padding(word_size)
    if word_start + reach > pool.size { pool.grow_by(16 * reach, 0) }
    edit record = pool[word_start..word_start + reach]
    var word = [u8(0); word_bytes]
    for k in 0..word_bytes { word[k] = line[k].lower_ascii() }
    for k in 0..word_bytes { record[k] = word[k] }
    record[word_size] = 0
    count = put_labels(line, sounds, slots, edit record[word_size + 1..]) else break

    words.push(u64(word_start))
    used = word_start + word_size + count + 2
    at += end + 1
  }

  at
}

inline fn has_run_of_8(bits: u64) -> Bool {
  twos = bits & (bits >> 1)
  fours = twos & (twos >> 2)
  fours & (fours >> 4) != 0
}

// Writes a label for each run of bits in `sounds`, and returns their count, or none if one is new.
inline fn put_labels(line: [u8], sounds: u64, slots: [u64], edit out: [u8]) -> Size? {
  require line.size == reach, slots.size == slot_count

  var starts = sounds & ~(sounds <<% 1), ends = ~sounds & (sounds <<% 1)
  count = starts.count_ones()
  out[count] = 0
  for place in reverse 0..count {
    first = starts.trailing_zeros()
    key = key_of(line.load_le64(first), ends.trailing_zeros() - first)
    out[place] = try find(slots, key)
    starts = masks.clear_first_set_bit(starts)
    ends = masks.clear_first_set_bit(ends)
  }

  count
}
