// seedcheck LOTS ISOLATION [--lot NAME]
import cli
import io
import printf
import ./assessment { Assessment, Grade, assess }
import ./collection { Collection }
import ./reading
import ./records { Name }
import ./report
import ./sheet { BadSheet }

// Reports which seed lots may have crossed with another variety, and why.
data Options {
  lots: cli.File,       // a CSV file with a row for each seed lot
  isolation: cli.File,  // a CSV file with the columns species and distance_m
  lot: Text?,           // report on this lot alone, with every cause in all its ancestors
}

Options is cli.Cli {
  lots as "LOTS", isolation as "ISOLATION", lot as "--lot NAME"
}

const exit_not_clean: u8 = 1
const exit_bad_records: u8 = 2
const exit_output_lost: u8 = 3

// A file with a zero byte never gives a report.
claim before io.with_stdout(_) {
  every io.read_text returned text { not text.has(0) }
}

claim never uses files except [io.read_text]
claim never uses Stdout except [io.with_stdout, cli.read, cli.report]

// Why the records can't be checked, as lines for standard error.
data Refusal { messages: List<Text> }

fn load<T: Owned>(file: cli.File, parse: fn(Str) -> T fails BadSheet) -> T {
  text = io.read_text(file.path()) catch e { fail Refusal { messages: [e.unquoted()] } }
  parse(text) catch bad {
    fail Refusal {
      messages: bad.mistakes.map(mistake => "{file}, line {mistake.line}: {mistake.message}"),
    }
  }
}

fn complain(message: Str) {
  io.print_error("seedcheck: {printf.replace_control_chars(message)}")
}

fn run(options: Options) -> u8 {
  lots = load(options.lots, reading.read_lots)
  isolations = load(options.isolation, reading.read_isolations)
  assessment = assess(Collection(lots, isolations))
  if options.lot is some(name) { print_one(assessment, name) } else { print_all(assessment) }
}

fn print_one(assessment: Assessment, name: Str) -> u8 {
  id = assessment.collection.find(Name(name))
    else fail Refusal { messages: ["there's no lot named {name}"] }
  io.with_stdout(add => report.history(assessment, id, piece => add(piece)))
  exit_code([assessment.grade(id)])
}

fn print_all(assessment: Assessment) -> u8 {
  grades = List.filled_by(assessment.collection.lots.size, id => assessment.grade(id))
  io.with_stdout(add => {
    for id in 0..grades.size { add(report.entry(assessment, id)) }
    add("\n" + report.summary(grades))
  })

  exit_code(grades)
}

fn exit_code(grades: [Grade]) -> u8 {
  claim (result == 0) == every grade in grades { grade is :clean }
  claim (result == 2) == grades.has(:error)
  claim result <= 2

  if grades.has(:error) { return exit_bad_records }
  if grades.all(grade => grade is :clean) { 0 } else { exit_not_clean }
}

fn main() -> u8 {
  options = cli.read<Options>("seedcheck", reject_repeats: true) catch e { return cli.report(e) }
  run(options) catch failure {
    match failure {
      Refusal(refusal) => {
        for message in refusal.messages { complain(message) }
        exit_bad_records
      }
      io.Error(e) => {
        complain("the report is incomplete: {e.unquoted()}")
        exit_output_lost
      }
    }
  }
}
