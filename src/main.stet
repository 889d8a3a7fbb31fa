// repage converts a flat file of fixed-width records to a page file in place, and back.
import cli
import io
import ./layout { Layout }
import ./problem { Problem }
import ./report
import ./sizes { ByteSize }
import ./survey

const default_stretch = ByteSize { bytes: 1 << 20 }

// Converts a flat file of fixed-width records to a page file in place, and back.
type Command =
  | plan(file: cli.File, PlanOptions)  // measure the conversion, and change nothing

data PlanOptions {
  layout: cli.File,                     // the file that lists the fields
  stretch: ByteSize = default_stretch,  // how much of the flat file each stretch has
  list: Bool,                           // show how each stretch shrinks or grows
}

Command is cli.Cli
PlanOptions is cli.Cli { layout as "--layout FILE", stretch as "--stretch SIZE" }

fn read_layout(file: cli.File) -> Layout { layout.parse(io.read_text(file.path())) }

fn show_plan(path: Path, options: PlanOptions) {
  file = io.open(path)
  catalog = survey.measure(file, file.size(), read_layout(options.layout), options.stretch.bytes)
  io.write_stdout(report.summary(catalog))
  if options.list { io.write_stdout(report.stretch_table(catalog)) }
}

fn run(command: Command) {
  match command {
    :plan(file, options) => show_plan(file.path(), options)
  }
}

fn main() -> u8 {
  command = cli.read<Command>("repage") catch e { return cli.report(e) }
  run(command) catch failure {
    return match failure {
      io.Error(e) => io.report(1, "repage: {e}")
      layout.Invalid(e) => io.report(2, "repage: invalid layout: {e}")
      Problem(e) => io.report(e.exit_code(), "repage: {e}")
    }
  }

  0
}
