// flagger LAYOUT --tables TABLES [--suggest STEP [--save FILE]]
import cli
import io
import json { Json }
import system
import ./advice
import ./check
import ./layout { Layout }
import ./refusals { Refusal }
import ./report
import ./search { Step }
import ./slips
import ./suggest
import ./tables { Tables }

// Checks a flagged lane closure against hills, side roads and expected queues. Exits with 0 if the
// layout passes, 1 if it fails, and 2 if it couldn't be checked.
data Options {
  layout: cli.File,  // the road, signs and traffic counts, as JSON
  tables: cli.File,  // the agency's tables, as JSON
  step: Step?,       // suggest a layout that passes, moving flaggers STEP feet at a time
  save: cli.File?,   // write the suggested layout to this new file
} where save is none or step is not none, "--save needs --suggest"

Options is cli.Cli {
  layout as "LAYOUT",
  tables as "-t --tables TABLES",
  step as "--suggest STEP",
  save as "--save FILE"
}

table Exit    | code: u8 {
  passed      | 0
  failed      | 1
  not_checked | 2
  output_lost | 3
}

data BadInput { message: Text }
data NotSaved { cause: io.Error }

fn load<T: Json + Owned>(file: cli.File) -> T {
  source = io.read(file.path()) catch e { fail BadInput { message: "{e.unquoted()}" } }
  json.decode_strict<T>(source) catch e {
    // A rule about the whole file isn't broken on any one line.
    if e.path.is_empty() and e.has_own_message() { fail BadInput { message: "{file.text()}: {e}" } }

    (at, reason): (Size?, Text) = match slips.find(source, e) {
      some(slip) => (slip.offset, "\"{e.path}\": {slip.reason}")
      none => (e.offset, "{e}")
    }

    // People type these files, so they need a line more than a byte offset.
    line = at.map(offset => ":{1 + source[..offset].count(byte => byte == '\n')}") else ""
    fail BadInput { message: "{file.text()}{line}: {reason}" }
  }
}

fn name_is_taken(file: cli.File) -> BadInput {
  BadInput { message: "{file.text()}: already exists, and --save never replaces anything" }
}

// If the name can't even be looked up, that's for the write to report.
fn refuse_taken_name(file: cli.File) {
  if (io.exists(file.path()) catch _ { false }) { fail name_is_taken(file) }
}

// Returns the error if the write fails, so that the report can still be printed.
fn save(file: cli.File, site: Layout) -> io.Error? {
  io.save_new(file.path(), site.file_text()) catch e {
    if e.reason is :exists { fail name_is_taken(file) }
    return e
  }

  none
}

fn run(options: Options) -> Exit {
  // The verdict and the report are the check's, on the layout and the tables that were read.
  claim if succeeds {
    any check.run(site, agency) returned outcome {
      (any load<Layout>(file) returned loaded { file == options.layout and loaded == site })
        and (any load<Tables>(file) returned loaded { file == options.tables and loaded == agency })
        and result == if outcome.passes() { :passed } else { :failed }
        and match options.step {
          none => io.printed() == report.text(site.name, outcome).bytes
          some(step) => any suggest.find(given, used, by_ft) returned suggestion {
            given == site
              and used == agency
              and by_ft == step
              and io.printed()
                == report.text(site.name, outcome).bytes + advice.text(site, suggestion).bytes
          }
        }
    }
  }

  // All that's ever written is the suggestion for the layout as it was read, planned cycle and all,
  // and only under a name that's free.
  claim never uses files except [files.read, io.save_new]
  claim before io.save_new(_, contents, _) {
    any suggest.find(given, _, _) returned suggestion {
      (any load<Layout>(_) returned loaded { loaded == given })
        and suggestion is :found(found)
        and contents == found.layout.file_text().bytes
    }
  }

  if options.save is some(file) { refuse_taken_name(file) }
  site = load<Layout>(options.layout)
  agency = load<Tables>(options.tables)
  outcome = check.run(site, agency)
  var printed = report.text(site.name, outcome), save_error: io.Error? = none
  if options.step is some(step) {
    suggestion = suggest.find(site, agency, step)
    printed.add(advice.text(site, suggestion))
    if options.save is some(file) and suggestion is :found(found) {
      save_error = save(file, found.layout)
    }
  }

  io.with_stdout(add => add(printed))
  if save_error is some(cause) { fail NotSaved { cause } }
  if outcome.passes() { :passed } else { :failed }
}

fn stop(exit: Exit, message: Str) -> u8 {
  io.report(exit.code, "flagger: {system.unquoted_line(message)}")
}

fn main() -> u8 {
  // A layout that was looked at only gets 0 by passing. The one other way to get 0 is `--help`.
  claim if result == 0 and run called { run(_) returned :passed }
  claim if result == 0 and run never called { cli.report(_) returned 0 }

  options = cli.read<Options>("flagger") catch e { return cli.report(e) }
  exit = run(options) catch failure {
    return match failure {
      BadInput(input) => stop(:not_checked, input.message)
      Refusal(refusal) =>
        stop(:not_checked, refusal.message(options.layout.text(), options.tables.text()))
      NotSaved(e) => stop(:output_lost, "the suggestion wasn't saved: {e.cause.unquoted()}")
      io.Error(e) => stop(:output_lost, "the report is incomplete: {e}")
    }
  }

  exit.code
}
