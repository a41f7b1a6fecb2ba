// The command. It reads a transcription, walks it, and prints what was asked for.
import cli
import io
import system
import ./compare { comparison }
import ./deed { Deed }
import ./draw { plat }
import ./land { Land }
import ./line { Problem }
import ./parse { parse }
import ./report { report }
import ./walk { Survey }

// Walks the land descriptions in a file. Exits with 1 if an outline doesn't close.
type Command =
  | walk(file: cli.FileOrDash, Choice)  // print each outline, its area, its gap and its overrides
  | compare(file: cli.FileOrDash, Choice)  // show how each reading differs from the first
  | draw(file: cli.FileOrDash, Choice)  // print the outlines as an SVG picture

data Choice {
  readings: List<Text>,  // use only this reading
  parcels: List<Text>,   // show only this parcel
}

Command is cli.Cli

Choice is cli.Cli {
  readings as "-r --reading NAME", parcels as "-p --parcel NAME"
}

// A request that the file can't meet.
data Refusal { message: Text }

data Output { text: Text, all_close: Bool }

// The positions of the wanted names, in the order that they were asked for. No names means all.
fn choose(what: Str, names: [Text], wanted: [Text]) -> List<Size> {
  if wanted.is_empty() { return List.filled_by(names.size, i => i) }
  var chosen = List<Size>()
  for name in wanted {
    index = names.find(name)
      else fail Refusal { message: "no {what} is named `{name}`. The file has: {names.join(", ")}" }
    chosen.push_unique(index)
  }

  chosen
}

fn run(
  text: Str,
  choice: Choice,
  write: fn(Deed, [Survey], [Size]) -> Text fails Refusal,
) -> Output {
  deed = parse(text)
  parcels = choose("parcel", deed.parcels.map(parcel => parcel.name), choice.parcels)
  readings = choose("reading", deed.readings.map(reading => reading.name), choice.readings)
  surveys = readings.map(index => walk.survey(deed, deed.readings[index]))
  all_close =
    surveys.all(survey => parcels.all(index => not Land(deed, survey, index).is_provisional))
  Output { text: write(deed, surveys, parcels), all_close }
}

fn reports(deed: Deed, surveys: [Survey], parcels: [Size]) -> Text {
  parcels.flat_map(index => surveys.map(survey => report(deed, survey, index))).join("\n")
}

fn comparisons(deed: Deed, surveys: [Survey], parcels: [Size]) -> Text {
  if surveys.size < 2 {
    fail Refusal { message: "a comparison needs at least two readings" }
  }

  parcels.map(index => comparison(deed, surveys, index)).join("\n")
}

fn read(file: cli.FileOrDash) -> Text {
  var reader = io.reader_or_stdin(file.path())
  reader.read_all().into_text() else fail Refusal { message: "the file isn't UTF-8 text" }
}

fn refuse(message: Str) -> u8 { io.report(2, "deed: {system.unquoted_line(message)}") }

fn main() -> u8 {
  command = cli.read<Command>("deed") catch e { return cli.report(e) }
  output = match command {
    :walk(file, choice) => run(read(file), choice, reports)
    :compare(file, choice) => run(read(file), choice, comparisons)
    :draw(file, choice) => run(read(file), choice, plat)
  } catch e {
    return match e {
      Problem(problem) => refuse("line {problem.line}: {problem.message}")
      Refusal(refusal) => refuse(refusal.message)
      io.Error(error) => refuse("{error}")
    }
  }

  io.with_stdout(add => add(output.text)) catch e {
    return io.report(3, "deed: the output is incomplete: {e}")
  }

  if output.all_close { 0 } else { 1 }
}
