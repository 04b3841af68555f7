// paperlife FILE --shelf CELSIUS (--loss PERCENT | --until VALUE) [--start VALUE]
//   [--decay LAW] [--confidence PERCENT] [--brief]
import cli
import io
import system
import unix { Stderr }
import ./arrhenius
import ./decay { Law }
import ./lifespan { End, Loss }
import ./measurements { Celsius, Problem, Value }
import ./prediction { Question }
import ./refusal { Refusal }
import ./report
import ./student { Confidence }

// Predicts a paper's shelf life from samples aged in heated chambers.
data Options {
  file: cli.FileOrDash,  // a CSV file with columns chamber,celsius,days,value, or - for stdin
  shelf: Celsius,  // the temperature at which the paper will be kept
  loss: Loss?,  // how much of the starting value may be lost (give this or --until)
  until: Value?,  // the value at which the paper's life ends (give this or --loss)
  start: Value?,  // the paper's value today (estimated from day 0 by default)
  law: Law = :first_order,  // the law by which the value falls
  confidence: Confidence = 95.0,  // the confidence level of the intervals
  brief: Bool,  // print the row shelf,years,low,high in place of the report (warnings go to stderr)
} where (loss is none) != (until is none), "give exactly one of --loss and --until"

Options is cli.Cli {
  file as "FILE",
  shelf as "--shelf CELSIUS",
  loss as "--loss PERCENT",
  until as "--until VALUE",
  start as "--start VALUE",
  law as "--decay LAW",
  confidence as "--confidence PERCENT",
  brief as "--brief"
}

fn Options.question(self) -> Question {
  claim result.shelf == @shelf and result.start == @start and result.confidence == @confidence
  claim match result.end {
    :loss(loss) => @loss == loss
    :until(value) => @until == value
  }

  end: End = match (@loss, @until) {
    (some(loss), none) => :loss(loss)
    (none, some(value)) => :until(value)
    else => panic("there's exactly one end")
  }

  Question { shelf: @shelf, start: @start, end, confidence: @confidence }
}

// Whatever is printed answers the question on the command line, from the fit of the measurements
// that were read.
claim before io.write_stdout(text) {
  any cli.read<Options>(_, _, _, _, _) returned options {
    any io.Reader.read_all returned input { is_answer(text, input, options) }
  }
}

spec fn is_answer(text: [u8], input: [u8], options: Options) -> Bool {
  measurements.read(input) returns chambers
    and arrhenius.fit(chambers, options.law) returns fit
    and if options.brief {
      report.brief_answer(fit, options.question()) returns brief and text == brief.row.bytes
    } else {
      report.answer(fit, options.question()) returns answer and text == answer.bytes
    }
}

fn run(options: Options) {
  // Nothing is printed unless the fit was accepted.
  claim before io.write_stdout(_) { arrhenius.fit returned _ }

  // Nor unless its decay is clear of the scatter, at the confidence that was asked for.
  claim before io.write_stdout(_) {
    every arrhenius.fit returned fit { not prediction.may_be_scatter(fit, options.confidence) }
  }

  claim never uses Stdout except [io.write_stdout]

  // A run that succeeds has read its input once, and printed one report or row.
  claim if succeeds {
    io.Reader.read_all.calls.size == 1
      and io.write_stdout.calls.size == 1
      and io.write_stdout never failed
  }

  // A row is never passed off without its warnings: they've all been written, or the run fails.
  claim if succeeds and options.brief {
    any report.brief_answer returned brief {
      brief.warnings.is_empty()
        or any Stderr.write(text) returned outcome {
          text == brief.warnings.bytes and outcome is :done
        }
    }
  }

  input = io.reader_or_stdin(options.file.path()).read_all()
  chambers = measurements.read(input)
  fit = arrhenius.fit(chambers, options.law)
  if options.brief {
    brief = report.brief_answer(fit, options.question())
    prove is_answer(brief.row.bytes, input, options)
    io.write_stdout(brief.row)
    if not brief.warnings.is_empty() { write_stderr(brief.warnings) }
  } else {
    text = report.answer(fit, options.question())
    prove is_answer(text.bytes, input, options)
    io.write_stdout(text)
  }
}

// io.print_error would ignore a failure, and a row whose warnings were lost would pass for sound.
fn write_stderr(text: Str) {
  if Stderr.write(text) is :failed(reason) { fail io.Error { path: "standard error", reason } }
}

fn complain(exit_code: u8, message: Str) -> u8 {
  io.report(exit_code, "paperlife: {system.unquoted_line(message)}")
}

fn main() -> u8 {
  options = cli.read<Options>("paperlife") catch e { return cli.report(e) }
  run(options) catch failure {
    return match failure {
      Refusal(refusal) => complain(1, "refused: {refusal.message()}")
      Problem(problem) => complain(2, problem.message())
      io.Error(reason) => complain(2, "{reason}")
    }
  }

  0
}
