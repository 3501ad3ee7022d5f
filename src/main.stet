// seedcheck LOTS ISOLATION
import cli
import io
import printf
import ./reading
import ./sheet { BadSheet }

// Reports which seed lots may have crossed with another variety, and why.
data Options {
  lots: cli.File,       // a CSV file with a row for each seed lot
  isolation: cli.File,  // a CSV file with the columns species and distance_m
}

Options is cli.Cli { lots as "LOTS", isolation as "ISOLATION" }

const exit_bad_records: u8 = 2

// Why the records can't be checked, as lines for standard error.
data Refusal { messages: List<Text> }

fn load<T: Owned>(file: cli.File, parse: fn(Str) -> T fails BadSheet) -> T {
  text = io.read_text(file.path()) catch e { fail Refusal { messages: [e.unquoted()] } }
  parse(text) catch bad {
    fail Refusal {
      messages: bad.mistakes.map(mistake => "{file}, line {mistake.line}: {mistake.message}"),
    }
  }
}

fn complain(message: Str) {
  io.print_error("seedcheck: {printf.replace_control_chars(message)}")
}

fn run(options: Options) -> u8 {
  lots = load(options.lots, reading.read_lots)
  distances = load(options.isolation, reading.read_distances)
  Console.print("{lots.size.with_noun("lot")}, {distances.size.with_noun("isolation distance")}")
  0
}

fn main() -> u8 {
  options = cli.read<Options>("seedcheck") catch e { return cli.report(e) }
  run(options) catch refusal {
    for message in refusal.messages { complain(message) }
    exit_bad_records
  }
}
