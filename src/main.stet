// The command: it reads and writes the files, and leaves every decision to the other modules.
import cli
import file_changes
import io
import system
import ./cell { Cell, CellSize }
import ./conversion
import ./filling { Fill }
import ./formats
import ./packing { Request }
import ./report
import ./required { Required }
import ./samples { Usage }
import ./slots { SlotCount, SlotRange }
import ./source { Mistake }

// Only `save` changes files, and only `run` calls it.
claim never uses files except [files.read, save]
claim never uses save except [run]

// Fits a large bitmap font into a small table of equally sized glyphs.
data Options {
  font: cli.File,  // the font, as text grids, BDF or .hex
  samples: List<cli.File>,  // text that the console will print, in UTF-8
  fills: List<cli.File>,  // a font for the characters that those before it lack
  out: cli.File,  // the folder for glyphs.bin, lookup.bin, font.h and report.txt
  cell: CellSize = CellSize { width: 8, height: 16 },  // the size of every glyph
  descent: u16?,  // rows below the baseline, if the font shouldn't just be centered
  slots: SlotCount = 256,  // how many glyphs the table has
  reserved: List<SlotRange>,  // a slot to leave blank and unused, or a range such as 0..31
  required: List<cli.File>,  // a list of characters and the slots that they must have
  replacement: Text?,  // what to show when nothing is like a character, if not U+FFFD or ?
}
  where descent is none or descent is some(rows) and rows <= cell.height,
    "--descent is more than the cell's height",
    reserved.all(range => range.last < slots), "--reserve names a slot outside the table"

Options is cli.Cli {
  font as "FONT",
  samples as "SAMPLE",
  fills as "--fill FONT",
  out as "-o --out FOLDER",
  cell as "--cell WxH",
  descent as "--descent ROWS",
  reserved as "--reserve SLOTS",
  required as "--require FILE",
  replacement as "--replacement CHAR"
}

// The ways that a run can fail. Each one holds the message for the user.
type Failure = refused(Text) | bad_option(Text) | read_failed(Text) | write_failed(Text)

fn mistake_in(file: cli.File, mistake: Mistake) -> Failure {
  :refused("{file.text()}:{mistake.line}: {mistake.message}")
}

fn load<T: Owned>(file: cli.File, parse: fn([u8]) -> T fails Mistake) -> T {
  contents = io.reader(file.path()).read_all() catch e { fail Failure.read_failed("{e}") }
  parse(contents) catch mistake { fail mistake_in(file, mistake) }
}

fn load_fills(files: [cli.File]) -> List<Fill> {
  files.map(file => Fill {
    name: file.text(),
    font: load(file, contents => formats.parse(contents)),
  })
}

fn load_required(files: [cli.File]) -> Required {
  var pinned = Map<Char, Size>()
  for file in files {
    pinned = load(file, contents => required.parse(contents, pinned))
  }

  pinned
}

// Samples are read a line at a time, since they may be long logs.
fn count_samples(files: [cli.File]) -> Usage {
  var usage = Map<Char, Int>()
  for file in files {
    var line = 0
    io.reader(file.path()).each_line(system.no_limit, bytes => {
      line += 1
      samples.count_line(edit usage, bytes, line)
    }) catch e {
      fail match e {
        Mistake(mistake) => mistake_in(file, mistake)
        io.Error(error) => Failure.read_failed("{error}")
      }
    }
  }

  usage
}

fn replacements(option: Text?) -> List<Char> {
  name = option else return ['\u{fffd}', '?']
  [
    source.parse_char(name)
      else fail Failure.bad_option("--replacement must be a character or U+XXXX"),
  ]
}

data Output { name: Str, contents: List<u8> }

fn refuse_overwriting(inputs: [cli.File], folder: Path, outputs: [Output]) {
  for output in outputs {
    for input in inputs {
      if io.is_same_file(input.path(), "{folder}/{output.name}") {
        fail Failure.bad_option("{input.text()} is an input, and would be overwritten")
      }
    }
  }
}

// The files only make sense together. So none is replaced until all are written, and runs that
// share a folder take turns.
fn save(path: Path, outputs: [Output]) {
  folder = io.Folder.open_or_create(path)
  _lock = folder.lock()
  usual_mode = file_changes.SaveOptions { mode: 0o666 }
  file_changes.save_many(batch => {
    for output in outputs {
      batch.stage(folder, output.name, usual_mode, add => add(output.contents))
    }
  })
}

spec fn has_output(outputs: [Output], name: Str, contents: [u8]) -> Bool {
  any output in outputs { output.name == name and output.contents == contents }
}

fn run(options: Options) {
  claim before conversion.convert(_, _, cell, request) {
    request.slot_count == options.slots
      and request.reserved == options.reserved
      and cell.width == options.cell.width
      and cell.height == options.cell.height
      and (options.descent is none
        or options.descent is some(rows) and cell.height - cell.ascent == rows)
  }

  // The fill fonts, lists and samples that were named are read, and `convert` gets what was found.
  claim before conversion.convert(_, fills, _, _) {
    last load_fills(files) returned loaded and files == options.fills and fills == loaded
  }

  claim before conversion.convert(_, _, _, request) {
    last load_required(lists) returned pinned
      and lists == options.required
      and request.required == pinned
  }

  claim before conversion.convert(_, _, _, request) {
    last count_samples(files) returned usage and files == options.samples and request.usage == usage
  }

  // What's saved is what `convert` made, so its claims are about the files.
  claim before save(_, outputs) {
    last conversion.convert returned made
      and outputs.size == 4
      and has_output(outputs, "glyphs.bin", made.glyph_file)
      and has_output(outputs, "lookup.bin", made.lookup_file)
      and has_output(outputs, "font.h", made.header_file)
      and has_output(outputs, "report.txt", made.report_file)
  }

  // Rule 7: a run that's refused changes no file, and every input is checked before a save.
  claim if fails Failure.refused(_) | Failure.bad_option(_) | Failure.read_failed(_) {
    save never called
  }

  claim before save(folder, outputs) {
    last refuse_overwriting(checked, checked_folder, checked_outputs) returned _
      and checked_folder == folder
      and checked_outputs == outputs
      and checked.has(options.font)
      and (every fill in options.fills { checked.has(fill) })
      and (every sample in options.samples { checked.has(sample) })
      and every list in options.required { checked.has(list) }
  }

  choices = replacements(options.replacement)
  drawings = load(options.font, contents => formats.parse(contents))
  fills = load_fills(options.fills)
  request = Request {
    slot_count: options.slots,
    reserved: options.reserved,
    required: load_required(options.required),
    usage: count_samples(options.samples),
    replacements: choices,
  }

  var cell = Cell.centered_on(drawings, options.cell)
  if options.descent is some(rows) { cell.ascent = cell.height - rows }
  made = conversion.convert(drawings, fills, cell, request) catch refusal {
    fail Failure.refused(refusal.message())
  }

  summary = report.summary(made.packed, made.fitted, request.usage, fills)
  outputs = [
    Output { name: "glyphs.bin", contents: made.glyph_file },
    Output { name: "lookup.bin", contents: made.lookup_file },
    Output { name: "font.h", contents: made.header_file.into_bytes() },
    Output { name: "report.txt", contents: made.report_file.into_bytes() },
  ]

  inputs = [options.font] + options.fills + options.samples + options.required
  {
    refuse_overwriting(inputs, options.out.path(), outputs)
    save(options.out.path(), outputs)
    io.with_stdout(add => add(summary))
  } catch io.Error(e) {
    fail Failure.write_failed("{e}")
  }
}

// Prints the message on standard error, with any control characters escaped, and returns the code.
fn report_error(exit_code: u8, message: Str) -> u8 {
  io.report(exit_code, "bigfont: {system.unquoted_line(message)}")
}

fn main() -> u8 {
  options = cli.read<Options>("bigfont") catch e { return cli.report(e) }
  run(options) catch failure {
    return match failure {
      :refused(message) => report_error(1, message)
      :bad_option(message) | :read_failed(message) => report_error(2, message)
      :write_failed(message) => report_error(3, message)
    }
  }

  0
}
