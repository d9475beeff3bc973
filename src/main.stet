// cutplan PATTERN --width WIDTH --out PLAN.svg
//
// Arranges a pattern's pieces on cloth, draws the plan and prints the length to buy.
import cli
import cores
import io
import system
import ./drawing
import ./job { Fabric, TooWide }
import ./measure { Measure }
import ./parts { Jobs, Plans }
import ./pattern { Mistake }

// Arranges a dressmaker's pattern pieces on cloth, and says how much to buy.
data Options {
  pattern: cli.File,
  width: Text,               // the cloth's usable width, such as 140cm or 45in
  out: cli.File,             // where to save the drawing, as SVG
  nap: Bool,                 // keep every piece the same way up, as for velvet or a one-way print
  folded: Bool,              // fold the cloth in half along its length; --width is still all of it
  trials: Size = 1_000_000,  // about how many placements to try; more may save cloth
}

Options is cli.Cli {
  pattern as "PATTERN", width as "-w --width WIDTH", out as "-o --out"
}

const cannot_plan: u8 = 1
const cannot_start: u8 = 2
const cannot_write: u8 = 3

data Failure { exit_code: u8, message: Text }

fn parse_width(text: Str) -> Measure {
  if measure.parse(text) is some(width) and width >= measure.pixel { return width }
  message = "--width needs a length from 1mm to {measure.max_meters}m, such as 140cm or 45in"
  fail Failure { exit_code: cannot_start, message }
}

fn read_jobs(options: Options, fabric: Fabric) -> Jobs {
  text = io.read_text(options.pattern.path()) catch e {
    fail Failure { exit_code: cannot_start, message: "{e}" }
  }

  Jobs(pattern.parse(text), fabric, options.folded) catch e {
    message = match e {
      Mistake(mistake) => "{options.pattern.text()}:{mistake.line}: {mistake.problem.message}"
      TooWide(piece) =>
        "{piece.name} needs {piece.rows} mm across the grain, and the cloth has {fabric.rows} mm"
    }

    fail Failure { exit_code: cannot_plan, message }
  }
}

// Saving to one of these adds to the stream, even where the shell has sent that to a file.
const standard_streams: List<Text> = ["/dev/stdout", "/dev/stderr", "/dev/fd/1", "/dev/fd/2"]

// Whether --out would replace an ordinary file that's neither empty nor a drawing.
fn has_other_work(options: Options) -> Bool {
  if standard_streams.has(options.out.text()) { return false }
  stat = io.stat(options.out.path()) else return false
  if stat.kind is not :file or stat.size == 0 { return false }
  start = io.open(options.out.path()).read_exact(0, drawing.signature.size) else return true
  start != drawing.signature.bytes
}

fn check_out(options: Options) {
  claim if succeeds { has_other_work(options) returned false }

  name = options.out.text()
  is_pattern = io.is_same_file(options.pattern.path(), options.out.path()) catch e {
    fail Failure { exit_code: cannot_write, message: "{e}" }
  }

  if is_pattern {
    fail Failure { exit_code: cannot_start, message: "--out would replace the pattern, {name}" }
  }

  is_taken = has_other_work(options) catch e {
    fail Failure {
      exit_code: cannot_start,
      message: "--out would replace a file that can't be read: {e}",
    }
  }

  if is_taken {
    message = "--out would replace {name}, which isn't a drawing"
    fail Failure { exit_code: cannot_start, message }
  }
}

fn summary(plans: Plans, is_folded: Bool) -> Text {
  pieces = plans.whole_pieces().with_noun("piece", "pieces")
  var text = "Buy {measure.length_to_buy(plans.columns())}.\n"
  text.add("The plan has {pieces}, and is {plans.columns()} mm long.\n")
  if is_folded {
    text.add("Folded: {plans.folded.columns} mm. Opened out: {plans.opened.columns} mm.\n")
  }

  text
}

fn deliver(plans: Plans, is_folded: Bool, out: Path) {
  io.save(out, if is_folded { drawing.draw_folded(plans) } else { drawing.draw(plans.opened) })
  io.with_stdout(add => add(summary(plans, is_folded)))
}

fn run(options: Options) {
  // The drawing is the only file that's written, and never over other work.
  claim before io.save(path, _) {
    last has_other_work(options) returned false and identical(path, options.out.path())
  }

  claim never uses files except [files.read, io.save]

  fabric = Fabric { rows: measure.rows_across(parse_width(options.width)), has_nap: options.nap }
  jobs = read_jobs(options, fabric)
  check_out(options)
  plans = jobs.arrange(options.trials, cores.count())

  // A search can take minutes, in which something else may have been saved there.
  check_out(options)
  deliver(plans, options.folded, options.out.path()) catch e {
    fail Failure { exit_code: cannot_write, message: "{e}" }
  }
}

fn main() -> u8 {
  options = cli.read<Options>("cutplan") catch e { return cli.report(e) }
  run(options) catch failure {
    return io.report(failure.exit_code, "cutplan: {system.unquoted_line(failure.message)}")
  }

  0
}
