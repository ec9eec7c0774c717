// The command line. This is the only module that touches files or prints.
import cli
import io
import system
import ./dictionary
import ./index

// Finds rhymes that fit the beat of a line.
type Command =
  | pack(dictionary: cli.File, PackOptions)  // pack a pronouncing dictionary into an index

data PackOptions {
  out: cli.File,  // where to save the index
}

Command is cli.Cli
PackOptions is cli.Cli { out as "-o --out INDEX" }

// Why a command couldn't do its job, in words for the user.
data Trouble { message: Text }

fn pack(source: Path, source_name: Str, out: Path) {
  // A dictionary is never replaced by its own index.
  claim before io.save(saved, _) { io.is_same_file(source, saved) returned false }

  text = dictionary.decode(io.read(source))
  if io.is_same_file(source, out) { fail Trouble { message: "--out is the dictionary itself" } }
  parsed = dictionary.parse(text) catch e { fail Trouble { message: "{source_name}: {e}" } }
  file = index.pack(parsed)
  packed = index.open(file) catch e { panic("a new index can't be opened: {e}") }
  io.save(out, file)
  Console.print(
    [
      packed.words.count().with_noun("word", "words"),
      packed.pronunciation_count().with_noun("pronunciation", "pronunciations"),
      packed.tree.node_count().with_noun("node", "nodes"),
      file.size.with_noun("byte", "bytes"),
    ].join(", ")
  )
}

fn main() -> u8 {
  command = cli.read<Command>("rhyme") catch e { return cli.report(e) }
  match command {
    :pack(source, options) => pack(source.path(), source.text(), options.out.path())
  } catch failure {
    message = match failure {
      Trouble(trouble) => trouble.message
      io.Error(e) => e.unquoted()
    }

    return io.report(2, "rhyme: {system.unquoted_line(message)}")
  }

  0
}
