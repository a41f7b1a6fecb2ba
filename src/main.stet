// The command. It reads a transcription, walks it, and prints what was asked for.
import cli
import io
import system
import ./compare { comparison }
import ./deed { Deed }
import ./draw { plat }
import ./land { Land, closes_throughout }
import ./parse { parse }
import ./report { report }
import ./source_line { Problem }
import ./walk { Survey }

// Walks the land descriptions in a file. Exits with 1 if an outline doesn't close.
type Command =
  | walk(file: cli.FileOrDash, Choice)  // print each outline, its area, its gap and its overrides
  | compare(file: cli.FileOrDash, Choice)  // show how each reading differs from the first
  | draw(file: cli.FileOrDash, Choice)  // print the outlines as an SVG picture

data Choice {
  readings: List<Text>,  // use only this reading
  parcels: List<Text>,   // show only this parcel
}

Command is cli.Cli

Choice is cli.Cli {
  readings as "-r --reading NAME", parcels as "-p --parcel NAME"
}

// A request that the file can't meet.
data Refusal { message: Text }

pub data Output { text: Text, all_close: Bool }

// The positions of the wanted names, in the order that they were asked for. No names means all.
fn choose(what: Str, names: [Text], wanted: [Text]) -> List<Size> {
  if wanted.is_empty() { return List.filled_by(names.size, i => i) }
  var chosen = List<Size>()
  for name in wanted {
    index = names.find(name)
      else fail Refusal { message: "no {what} is named `{name}`. The file has: {names.join(", ")}" }
    chosen.push_unique(index)
  }

  chosen
}

// A deed as it was walked under each chosen reading, and the positions of the chosen parcels.
data Chosen { deed: Deed, surveys: List<Survey>, parcels: List<Size> }

fn Chosen.new(text: Str, choice: Choice) -> Chosen {
  deed = parse(text)
  parcels = choose("parcel", deed.parcels.map(parcel => parcel.name), choice.parcels)
  readings = choose("reading", deed.readings.map(reading => reading.name), choice.readings)
  surveys = readings.map(index => walk.survey(deed, deed.readings[index]))
  Chosen { deed, surveys, parcels }
}

fn Chosen.all_close(self) -> Bool {
  claim result == every survey in @surveys {
    every index in @parcels { closes_throughout(@deed, survey, index) }
  }

  for survey in @surveys {
    for index in @parcels {
      if Land(@deed, survey, index).is_provisional { return false }
    }
  }

  true
}

fn run(
  text: Str,
  choice: Choice,
  write: fn(Deed, [Survey], [Size]) -> Text fails Refusal,
) -> Output {
  // The verdict is about the very outlines that were written.
  claim if succeeds {
    Chosen(text, choice) returns walked
      and result.text == write(walked.deed, walked.surveys, walked.parcels)
      and result.all_close == walked.all_close()
  }

  chosen = Chosen(text, choice)
  Output { text: write(chosen.deed, chosen.surveys, chosen.parcels), all_close: chosen.all_close() }
}

fn reports(deed: Deed, surveys: [Survey], parcels: [Size]) -> Text {
  claim every index in parcels {
    every survey in surveys { result.contains(report(deed, survey, index)) }
  }

  var text = ""
  for index in parcels {
    for survey in surveys {
      if not text.is_empty() { text += "\n" }
      text += report(deed, survey, index)
    }
  }

  text
}

fn comparisons(deed: Deed, surveys: [Survey], parcels: [Size]) -> Text {
  claim if succeeds {
    every index in parcels { result.contains(comparison(deed, surveys, index)) }
  }

  if surveys.size < 2 {
    fail Refusal { message: "a comparison needs at least two readings" }
  }

  parcels.map(index => comparison(deed, surveys, index)).join("\n")
}

fn read(file: cli.FileOrDash) -> Text {
  var reader = io.reader_or_stdin(file.path())
  reader.read_all().into_text() else fail Refusal { message: "the file isn't UTF-8 text" }
}

fn refuse(message: Str) -> u8 { io.report(2, "deed: {system.unquoted_line(message)}") }

// Returns `code`, or 3 if any of the text was lost.
fn print(text: Str, code: u8) -> u8 {
  io.with_stdout(add => add(text)) catch e {
    return io.report(3, "deed: the output is incomplete: {e}")
  }

  code
}

fn help_text(request: cli.Error) -> Text { request.help.map(line => "{line}\n").join("") }

fn main() -> u8 {
  // Whatever was asked for, main picks the exit code, and it's 0 or 1 only if no output was lost.
  claim Exit.quit never called
  claim result >= 2 or io.with_stdout returned _

  // The exit code is 0 or 1 only once all of the output is printed, and it says whether all closed.
  // The other ways out are for a usage message, help, a refusal and lost output.
  claim cli.report called
    or (last help_text returned help and result == 0 and io.printed() == help.bytes)
    or (result >= 2 and io.report called)
    or (last run returned output
      and result == Int(not output.all_close)
      and io.printed() == output.text.bytes)

  command = cli.read<Command>("deed", prints_help: false) catch e {
    return if e.reason is :help { print(help_text(e), 0) } else { cli.report(e) }
  }

  output = match command {
    :walk(file, choice) => run(read(file), choice, reports)
    :compare(file, choice) => run(read(file), choice, comparisons)
    :draw(file, choice) => run(read(file), choice, plat)
  } catch e {
    return match e {
      Problem(problem) => refuse("line {problem.line}: {problem.message}")
      Refusal(refusal) => refuse(refusal.message)
      io.Error(error) => refuse("{error}")
    }
  }

  print(output.text, if output.all_close { 0 } else { 1 })
}
