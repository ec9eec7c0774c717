// The command line. This is the only module that saves or prints.
import cli
import io
import system
import ./dictionary
import ./families { Families }
import ./favorites { Favorites }
import ./index { Index }
import ./packed/source { Source }
import ./parser { Parser }
import ./records { Records }
import ./packed/damage { Damaged }
import ./rhythm { Pattern }
import ./search { Effort }
import ./singing { Style }
import ./sound { Sound }
import ./suggest { Request, Suggestions }
import ./word_lines

// The claims on `pack` and `list_rhymes` cover the only ways to change a file or to print.
claim never uses files except [files.read, pack]
claim never uses Stdout except [pack, list_rhymes, cli.read, cli.report, Stdout.flush]

// Finds rhymes that fit the beat of a line.
type Command =
  | pack(dictionary: cli.File, PackOptions)  // pack a pronouncing dictionary into an index
  // list rhymes that fit a pattern, such as x/ for weak-strong
  | find(index: cli.File, word: Text, pattern: Text, SearchOptions)
  // like find, but better for a jingle: it bends stresses, and e takes either beat
  | sing(index: cli.File, word: Text, pattern: Text, SearchOptions, SingOptions)

data PackOptions {
  out: cli.File,  // where to save the index
}

data SearchOptions {
  families: cli.File?,  // list near rhymes too, using these sound families
  prefer: cli.File?,    // list this file's words first, among the perfect rhymes and the near ones
  sounds: Text?,        // say the word this way, as in "Z IH1 P OW0", in place of the dictionary's
  stats: Bool,          // say how much of the tree was searched
}

data SingOptions {
  end: Bool,  // also list shorter words, which fill just the pattern's end
}

Command is cli.Cli
SingOptions is cli.Cli
PackOptions is cli.Cli { out as "-o --out INDEX" }

SearchOptions is cli.Cli {
  families as "-f --families FILE", prefer as "--prefer FILE", sounds as "-s --sounds SOUNDS"
}

// Why a command couldn't do its job, in words for the user.
data Trouble { message: Text }

fn warn(message: Str) { Log.line("rhyme: {system.unquoted_line(message)}") }

fn pack(words: Path, words_name: Str, out: Path) -> u8 {
  // A dictionary is never replaced by its own index.
  claim before io.save(saved, _) { io.is_same_file(words, saved) returned false }
  claim before io.save(saved, _) { may_replace(saved) returned true }
  claim never uses files except [files.read, io.save]

  // Nothing is printed into the index.
  claim before Console.print(_) { io.is_same_file(out, standard_output()) returned false }

  input = io.open(words)
  if input.stat().kind is :folder { fail input.error(:is_folder) }
  if io.is_same_file(words, out) { fail Trouble { message: "--out is the dictionary itself" } }
  parsed = read_dictionary(words, input) catch dictionary.Invalid(e) {
    fail Trouble { message: "{words_name}: {e}" }
  }

  (lost_digits, unended_line) = (parsed.lost_digits(), parsed.unended_line)
  packed = index.pack(parsed)
  if not may_replace(out) {
    fail Trouble { message: "--out isn't an index, so remove it first if you mean to replace it" }
  }

  io.save(out, packed.file)
  for each in lost_digits { warn("{words_name}: {each}") }
  if unended_line is some(line) {
    warn("{words_name}: line {line}: there's no line feed at the end, so the file may be cut short")
  }

  if io.is_same_file(out, standard_output()) { return 0 }

  sizes = [
    packed.word_count.with_noun("word", "words"),
    packed.entry_count.with_noun("pronunciation", "pronunciations"),
    packed.node_count.with_noun("node", "nodes"),
    packed.file.size.with_noun("byte", "bytes"),
  ]
  Console.print(sizes.join(", "))
  0
}

fn standard_output() -> Path { "/dev/stdout" }

// Only an index can be made again. Any other file may be a dictionary, even the one that's being
// piped in.
fn may_replace(path: Path) -> Bool {
  stat = io.stat(path) else return true
  if stat.kind is not :file or stat.size == 0 { return true }
  io.open(path).read_exact(0, index.magic.size) == index.magic.bytes
}

// A pipe is read whole, and so is a file that changed while it was being read in pieces.
fn read_dictionary(path: Path, input: io.File) -> Records {
  before = input.stat()
  if before.kind is not :file { return parser.parse(input.read_all()) }
  parsed = read_in_pieces(input, Size(before.size)) catch dictionary.Invalid(e) {
    if input.stat() == before { fail e }
    return parser.parse(io.read(path))
  }

  if input.stat() == before { parsed } else { parser.parse(io.read(path)) }
}

fn read_in_pieces(input: io.File, size: Size) -> Records {
  var reader = Parser.new(size), buffer = List.filled(min(size + 1, 64 * 1024), u8(0)), at = 0
  loop {
    count = input.read_at(at, edit buffer)
    if count < buffer.size {
      reader.add_lines(buffer[..count])
      return reader.finish()
    }

    if buffer.find_last('\n') is some(last) {
      reader.add_lines(buffer[..last + 1])
      at += last + 1
    } else {
      buffer.grow_by(count, 0)
    }
  }
}

// Runs `find` if the style is spoken, and `sing` if it's sung.
fn list_rhymes(
  path: Path,
  word: Str,
  marks: Str,
  options: SearchOptions,
  style: Style,
  end: Bool,
) -> u8 {
  // What's printed is the whole of a list that keeps the rules, for this word and this pattern,
  // with the user's favorites moved up.
  claim if succeeds and result == 0 {
    any suggest.list(packed, _, request, _) returned listed {
      listed.is_answer_to(request, packed.alphabet) and any read_favorites(named) returned liked {
        identical(named, options.prefer)
          and any Suggestions.with_first returned shown {
            shown.is_reordering_of(listed, liked)
              and io.printed() == shown.lines().flat_map(line => line)
          }
      }
    }
  } else {
    Stdout.write never called
  }

  claim before suggest.list(packed, _, request, _) {
    request.spelling == dictionary.spelling(word)
      and (any Index.find(_, _, asked) returned found {
        asked == request.spelling and found == request.word
      })
      and rhythm.is_pattern_of(marks, request.pattern.slots)
      and request.pattern.style == style
      and request.pattern.is_end_enough == end
      and request.families.names == packed.alphabet.names
      and any read_families(named, _) returned kin {
        identical(named, options.families) and identical(kin, request.families)
      }
  }

  claim if succeeds and result != 0 {
    any suggest.list(_, _, _, _) returned listed { listed.lines().is_empty() }
  }

  // There's no answer, not even an empty one, until the index has passed its checksum.
  claim before Stdout.write(_) {
    after suggest.list(_, _, _, _) returned _ { Source.finish returned _ }
  }

  claim before Stdout.write(_) { Source.finish returned _ }
  claim if succeeds { Source.finish returned _ }

  var file = source.open(path), effort = Effort {}
  pattern = read_pattern(marks, style, end)
  head = index.read_head(edit file)
  packed = index.open(head, file.size)
  spelling = dictionary.spelling(word)
  request = read_request(packed, edit file, spelling, pattern, options)
  ranked = suggest.list(packed, edit file, request, edit effort)
  file.finish()

  // The search doesn't need the favorites, so they wait until the index has passed its checksum.
  // That way they can't change what's found, and trouble with their file can't hide damage.
  suggestions = ranked.with_first(read_favorites(options.prefer))

  warn_of_strangers(request.families, options.families)
  if options.stats { report_effort(effort, packed) }
  if suggestions.count() == 0 {
    warn(suggest.why_none(request))
    return 1
  }

  print(suggestions)
  0
}

fn read_pattern(marks: Str, style: Style, end: Bool) -> Pattern {
  rhythm.parse(marks, style, end) else fail Trouble {
    message: "a pattern has / or 1 for each strong syllable, " + match style {
      :spoken => "and x or 0 for each weak one"
      :sung => "x or 0 for each weak one, and e for one that can take either beat"
    },
  }
}

// The search needs the word's sounds and the families, so they're read before the index has passed
// its checksum. If either can't be had, damage is reported first, since it may be the cause.
fn read_request(
  packed: Index,
  edit file: Source,
  spelling: Str,
  pattern: Pattern,
  options: SearchOptions,
) -> Request {
  word = packed.find(edit file, spelling)
  (Request {
    spelling,
    word,
    pronunciations: pronunciations(packed, edit file, spelling, word, options.sounds),
    pattern,
    families: read_families(options.families, packed),
  }) catch failure {
    file.finish()
    fail failure
  }
}

fn pronunciations(
  packed: Index,
  edit file: Source,
  spelling: Str,
  number: Size?,
  sounds: Str?,
) -> List<List<Sound>> {
  if sounds is some(written) { return [read_sounds(written, packed)] }
  word = number
    else fail Trouble { message: "\"{spelling}\" isn't in the dictionary, so give its --sounds" }
  packed.pronunciations(edit file, word)
}

// A mistyped sound is refused, since it would differ from every other and so make false rhymes.
fn read_sounds(written: Str, packed: Index) -> List<Sound> {
  if written.is_blank() { fail Trouble { message: "--sounds is empty" } }
  sound.joined(written).words().map(each => {
    packed.alphabet.find(each) else fail Trouble {
      message: "--sounds: the dictionary has no sound {each} (a vowel needs 0, 1 or 2 after it)",
    }
  })
}

fn read_families(file: cli.File?, packed: Index) -> Families {
  claim if succeeds { result.names == packed.alphabet.names }
  claim if succeeds {
    if file is some(named) {
      any io.read_text(from, _) returned text {
        from == named.path() and result.members == word_lines.words_of(sound.joined(text))
      }
    } else {
      result.members.is_empty()
    }
  }

  named = file else return families.parse("", packed.alphabet)
  families.parse(io.read_text(named.path()), packed.alphabet)
}

fn read_favorites(file: cli.File?) -> Favorites {
  claim if succeeds {
    if file is some(named) {
      any io.read_text(from, _) returned text {
        from == named.path() and every spelling: List<u8> {
          result.has(spelling) == favorites.is_named_in(text, spelling)
        }
      }
    } else {
      result.is_empty()
    }
  }

  named = file else return favorites.parse("")
  favorites.parse(io.read_text(named.path()))
}

fn warn_of_strangers(kin: Families, file: cli.File?) {
  if file is some(named) and not kin.strangers.is_empty() {
    warn("{named.text()}: the dictionary has no sound named {kin.strangers.keys().join(" or ")}")
  }
}

fn report_effort(effort: Effort, packed: Index) {
  warn(
    "nodes visited: {effort.visited} of {packed.node_count()}, branches skipped: {effort.skipped}"
  )
}

const batch_bytes = 16 * 1024

fn print(suggestions: Suggestions) {
  claim io.printed() == suggestions.lines().flat_map(line => line)

  var batch = List<u8>()
  for at in 0..suggestions.count() {
    invariant io.printed() is some(out)
      and out + batch == suggestions.lines()[..at].flat_map(line => line)

    if batch.size >= batch_bytes {
      Stdout.write(batch)
      batch.clear()
    }

    suggestions.write_line(at, edit batch)
  }

  Stdout.write(batch)
}

fn run() -> u8 {
  command = cli.read<Command>("rhyme", prints_help: false) catch e { return cli.report(e) }
  match command {
    :pack(words, options) => pack(words.path(), words.text(), options.out.path())
    :find(file, word, pattern, options) =>
      list_rhymes(file.path(), word, pattern, options, :spoken, false)
    :sing(file, word, pattern, options, sing) =>
      list_rhymes(file.path(), word, pattern, options, :sung, sing.end)
  } catch failure {
    warn(match failure {
      Trouble(trouble) => trouble.message
      io.Error(e) => e.unquoted()
      index.NotAnIndex(e) => "{e}"
      Damaged(e) => "{e}"
    })

    2
  }
}

// Returns 0 if all went well, 1 if there are no rhymes to list, and 2 for any trouble.
fn main() -> u8 {
  code = run()
  :failed(reason) = Stdout.flush() else return code
  warn("output was lost: {reason}")
  2
}
