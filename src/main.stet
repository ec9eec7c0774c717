// The command line. This is the only module that touches files or prints.
import cli
import io
import system
import ./dictionary
import ./families { Families }
import ./v1/index { Index }
import ./packed/damage { Damaged }
import ./rhythm
import ./search { Effort }
import ./sound { Sound }
import ./suggest { Request }

// Finds rhymes that fit the beat of a line.
type Command =
  | pack(dictionary: cli.File, PackOptions)  // pack a pronouncing dictionary into an index
  // list rhymes that fit a pattern, such as x/ for weak-strong
  | find(index: cli.File, word: Text, pattern: Text, FindOptions)

data PackOptions {
  out: cli.File,  // where to save the index
}

data FindOptions {
  families: cli.File?,  // list near rhymes too, using these sound families
  sounds: Text?,        // say the word this way, as in "Z IH1 P OW0", in place of the dictionary's
  stats: Bool,          // say how much of the tree was searched
}

Command is cli.Cli
PackOptions is cli.Cli { out as "-o --out INDEX" }

FindOptions is cli.Cli {
  families as "-f --families FILE", sounds as "-s --sounds SOUNDS"
}

// Why a command couldn't do its job, in words for the user.
data Trouble { message: Text }

fn warn(message: Str) { Log.line("rhyme: {system.unquoted_line(message)}") }

fn pack(source: Path, source_name: Str, out: Path) -> u8 {
  // A dictionary is never replaced by its own index.
  claim before io.save(saved, _) { io.is_same_file(source, saved) returned false }

  text = dictionary.decode(io.read(source))
  if io.is_same_file(source, out) { fail Trouble { message: "--out is the dictionary itself" } }
  parsed = dictionary.parse(text) catch e { fail Trouble { message: "{source_name}: {e}" } }
  file = index.pack(parsed)
  packed = index.open(file) catch e { panic("a new index can't be opened: {e}") }
  io.save(out, file)
  sizes = [
    packed.words.count().with_noun("word", "words"),
    packed.pronunciation_count().with_noun("pronunciation", "pronunciations"),
    packed.tree.node_count().with_noun("node", "nodes"),
    file.size.with_noun("byte", "bytes"),
  ]
  Console.print(sizes.join(", "))
  0
}

fn find(file: [u8], word: Str, pattern: Str, options: FindOptions) -> u8 {
  beats = rhythm.parse(pattern) else fail Trouble {
    message: "a pattern has / or 1 for each strong syllable, and x or 0 for each weak one",
  }

  packed = index.open(file)
  spelling = dictionary.spelling(word)
  request = Request {
    spelling,
    word: packed.words.find(spelling),
    pronunciations: pronunciations(packed, spelling, options.sounds),
    beats,
    families: read_families(options.families, packed),
  }

  var effort = Effort {}
  suggestions = suggest.list(packed, request, edit effort)
  if options.stats {
    warn(
      "nodes visited: {effort.visited} of {packed.tree.node_count()}, branches skipped: {effort.skipped}"
    )
  }

  if suggestions.is_empty() {
    warn(suggest.why_none(request))
    return 1
  }

  suggestions.write(lines => Stdout.write(lines))
  0
}

fn pronunciations(packed: Index, spelling: Str, sounds: Str?) -> List<List<Sound>> {
  if sounds is some(written) { return [read_sounds(written, packed)] }
  found = packed.pronunciations(spelling)
  if found.is_empty() {
    fail Trouble { message: "\"{spelling}\" isn't in the dictionary, so give its --sounds" }
  }

  found
}

// A mistyped sound is refused, since it would differ from every other and so make false rhymes.
fn read_sounds(written: Str, packed: Index) -> List<Sound> {
  if written.is_blank() { fail Trouble { message: "--sounds is empty" } }
  written.words().map(each => {
    packed.alphabet.find(each) else fail Trouble {
      message: "--sounds: the dictionary has no sound {each} (a vowel needs 0, 1 or 2 after it)",
    }
  })
}

fn read_families(file: cli.File?, packed: Index) -> Families {
  named = file else return families.parse("", packed.alphabet)
  kin = families.parse(io.read_text(named.path()), packed.alphabet)
  if not kin.strangers.is_empty() {
    warn("{named.text()}: the dictionary has no sound named {kin.strangers.keys().join(" or ")}")
  }

  kin
}

// Returns 0 if all went well, 1 if there are no rhymes to list, and 2 for any trouble.
fn main() -> u8 {
  command = cli.read<Command>("rhyme") catch e { return cli.report(e) }
  match command {
    :pack(source, options) => pack(source.path(), source.text(), options.out.path())
    :find(file, word, pattern, options) => find(io.read(file.path()), word, pattern, options)
  } catch failure {
    warn(match failure {
      Trouble(trouble) => trouble.message
      io.Error(e) => e.unquoted()
      index.NotAnIndex(e) => "{e}"
      Damaged(e) => "{e}"
    })

    2
  }
}
