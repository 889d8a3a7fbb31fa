// repage converts a flat file of fixed-width records to a page file in place, and back.
import cli
import file_details
import io
import ./catalog { Label }
import ./file_state
import ./job
import ./layout { Layout }
import ./lookup { Reader }
import ./ownership
import ./pages
import ./plan { Stage }
import ./planner { Planner }
import ./problem { Problem }
import ./report
import ./room
import ./sizes { Allowance, ByteSize }
import ./verify

// These are the only ways in which a file changes. Each has its rules in job.stet or its parts.
claim never uses files except [
  files.read,
  io.open_to_write,
  io.File.lock,
  io.sync_parent,
  job.Job.write,
  io.File.sync,
  job.save_job_file,
  job.finish,
  job.save_ecc_file,
  job.clear_ecc_draft,
  job.remove_ecc_file,
  job.replace_page,
]

claim never uses job.save_ecc_file except [job.protect]
claim never uses job.remove_ecc_file except [job.reverse]
claim never uses job.replace_page except [job.repair]

// A new stage is saved only where it's proved that all it needs has been written.
claim never uses job.Job.stamp except [job.Job.save_stage]
claim never uses job.Job.save_stage except [job.resume, job.Job.grow, job.Job.commit]

claim never uses job.save_job_file except [
  job.recover,
  job.start,
  job.resume,
  job.Job.grow,
  job.Job.end_at,
]

claim never uses job.Job.commit except [
  job.start,
  job.Job.step_forward,
  job.Job.step_back,
  job.Job.end_at,
]

// The file is cut only to the size of a stage that the job file has been given since any other was
// saved, there or in the stamps. A save that failed counts among those others, as it may have
// happened.
claim before job.finish(_, _, finished, stage) {
  has_saved(finished, stage)
    and (after job.save_job_file(_, _, label, saved, _) returned _ {
      (label == finished and saved == stage) or has_saved(finished, stage)
    })
    and (after job.save_job_file(_, _, label, tried, _) failed _ {
      (label == finished and tried == stage) or has_saved(finished, stage)
    })
    and (after job.Job.save_stage(_, saved) returned _ {
      saved == stage or has_saved(finished, stage)
    })
    and after job.Job.save_stage(_, tried) failed _ { tried == stage or has_saved(finished, stage) }
}

spec fn has_saved(label: Label, stage: Stage) -> Bool {
  job.save_job_file(_, _, label, stage, _) returned _
}

const default_stretch = ByteSize { bytes: 1 << 20 }

// Converts a flat file of fixed-width records to a page file in place, and back.
type Command =
  | plan(file: cli.File, PlanOptions)                  // measure, and change nothing
  | convert(file: cli.File, ConvertOptions)            // start or resume the conversion
  | reverse(file: cli.File, ReverseOptions)            // run it backward
  | get(file: cli.File, numbers: Numbers, GetOptions)  // print records, counting from 1
  | status(file: cli.File)                             // say where the frontier stands
  | verify(file: cli.File)                             // check every checksum
  | protect(file: cli.File, ProtectOptions)            // save repair data for a finished file
  | repair(file: cli.File)                             // rebuild damaged pages from that data

type RecordNumber = Size where it >= 1
type Numbers = List<RecordNumber> where it.size > 0

data PlanOptions {
  layout: cli.File?,                    // the file that lists the fields
  stretch: ByteSize = default_stretch,  // how much of the flat file each stretch has
  list: Bool,                           // show how each stretch shrinks or grows
}

data ConvertOptions {
  layout: cli.File?,  // the file that lists the fields
  allowance: Allowance?,  // the most space to take in all, or with +, beyond the flat size
  stretch: ByteSize = default_stretch,  // how much of the flat file each stretch has
  stop_at: Size?,  // stop when N stretches are converted
  protect: Bool,  // protect the file once it's finished
}

data ReverseOptions {
  allowance: Allowance?,  // the most space to take in all, or with +, beyond the flat size
  stop_at: Size = 0,      // stop when only N stretches are still converted
}

data GetOptions {
  layout: cli.File?,  // the file that lists the fields
}

data ProtectOptions {
  allowance: Allowance,  // the most space to take in all, or with +, beyond the flat size
}

Command is cli.Cli
PlanOptions is cli.Cli { layout as "--layout FILE", stretch as "--stretch SIZE" }

ConvertOptions is cli.Cli {
  layout as "--layout FILE"
  allowance as "--allowance SIZE"
  stretch as "--stretch SIZE"
  stop_at as "--stop-at N"
}

ReverseOptions is cli.Cli { allowance as "--allowance SIZE", stop_at as "--stop-at N" }
GetOptions is cli.Cli { layout as "--layout FILE" }
ProtectOptions is cli.Cli { allowance as "--allowance SIZE" }

fn read_layout(file: cli.File?) -> Layout? {
  path = (try file).path()
  contents = io.read(path, max_bytes: layout.max_size) catch io.Error { reason: :too_large, .. } {
    fail layout.Invalid { line_number: none, mistake: :too_large }
  }

  layout.decode(contents)
}

fn show_plan(path: Path, options: PlanOptions) {
  var planner = Planner(read_layout(options.layout), options.stretch.bytes)
  file = job.hold_still(path)
  state = file_state.inspect(file, file_state.read_progress(file, path))
  if state is :flat(_) { ownership.confirm_flat(file, path) }
  catalog = planner.catalog_for(file, state)
  io.write_stdout(report.summary(catalog))
  if options.list { io.write_stdout(report.stretch_table(catalog)) }
}

fn convert(path: Path, options: ConvertOptions) {
  claim before job.convert(allowance: limit) { limit == options.allowance }

  // A job that would leave no room to protect the file is refused before anything changes.
  claim before job.convert {
    not options.protect or Planner.check_room_to_protect returned _
  }

  claim before Planner.check_room_to_protect(allowance: limit) {
    options.protect and limit == options.allowance
  }

  claim before room.check_for_job_and_ecc_file { not job.convert called }

  // It protects just when it's asked to and the file is finished, within the same allowance.
  claim before job.protect(allowance: limit) {
    options.protect and job.convert returned :paged and limit == options.allowance
  }

  claim if succeeds and options.protect {
    last job.convert returned reached and (reached != :paged or job.protect returned _)
  }

  // One lock lasts through both.
  claim job.hold_alone.calls.size <= 1

  var planner = Planner(read_layout(options.layout), options.stretch.bytes)
  file = job.hold_alone(path)
  if options.protect {
    planner.check_room_to_protect(file, path, options.allowance, options.stop_at)
  }

  stage = job.convert(file, path, edit planner, options.allowance, options.stop_at)
  io.write_stdout(report.stage_line(stage))
  if options.protect and stage == :paged { protect_held(file, path, options.allowance) }
}

fn reverse(path: Path, options: ReverseOptions) {
  claim before job.reverse(allowance: limit) { limit == options.allowance }

  io.write_stdout(report.stage_line(job.reverse(path, options.allowance, options.stop_at)))
}

fn print_records(path: Path, numbers: Numbers, options: GetOptions) {
  // It prints the records that were asked for, each once and in order, and nothing else.
  claim before io.write_stdout(printed) {
    last Reader.record(_, index) returned record
      and record == printed
      and numbers.get(io.write_stdout.calls.size) == index + 1
  }

  claim if succeeds { io.write_stdout.calls.size == numbers.size }
  claim never uses Stdout except [io.write_stdout]

  var reader = Reader.open(path, read_layout(options.layout))
  for number in numbers { io.write_stdout(reader.record(number - 1)) }
}

fn show_status(path: Path) {
  var reader = Reader.open(path, none)
  io.write_stdout(report.status_lines(reader.status()))
}

fn verify_file(path: Path) { verify.run(job.hold_still(path), path) }

fn protect(path: Path, options: ProtectOptions) {
  claim before job.protect(allowance: limit) { limit == options.allowance }

  protect_held(job.hold_alone(path), path, options.allowance)
}

fn protect_held(file: io.File, path: Path, allowance: Allowance?) {
  claim before io.write_stdout { job.protect returned _ }

  job.protect(file, path, allowance)
  io.write_stdout("protected\n")
}

fn repair(path: Path) {
  var repaired = 0, lost = 0
  job.repair(path, findings => {
    repaired += findings.count(finding => finding.rebuilt is not none)
    lost += findings.count(finding => finding.rebuilt is none)
    io.write_stdout(findings.map(report.repair_line).join(""))
  })

  io.write_stdout("{repaired} repaired, {lost} lost\n")
  if lost > 0 { fail Problem.lost_pages(lost) }
}

// The job file and the ecc file have to be found whichever link the file is named by.
fn target(file: cli.File) -> Path { file_details.resolve_link(file.path()) }

fn run(command: Command) {
  match command {
    :plan(file, options) => show_plan(target(file), options)
    :convert(file, options) => convert(target(file), options)
    :reverse(file, options) => reverse(target(file), options)
    :get(file, numbers, options) => print_records(target(file), numbers, options)
    :status(file) => show_status(target(file))
    :verify(file) => verify_file(target(file))
    :protect(file, options) => protect(target(file), options)
    :repair(file) => repair(target(file))
  }
}

fn main() -> u8 {
  command = cli.read<Command>("repage") catch e { return cli.report(e) }
  run(command) catch failure {
    return match failure {
      io.Error(e) => io.report(1, "repage: {e}")
      layout.Invalid(e) => io.report(2, "repage: invalid layout: {e}")
      pages.Damaged(e) => io.report(4, "repage: page {e.page} is damaged")
      Problem(e) => io.report(e.exit_code(), "repage: {e}")
    }
  }

  0
}
