// paperlife FILE --shelf CELSIUS --loss PERCENT [--confidence PERCENT]
import cli
import io
import system
import ./arrhenius
import ./measurements { Celsius, Problem }
import ./prediction { Loss }
import ./refusal { Refusal }
import ./report { Question }
import ./student { Confidence }

// Predicts a paper's shelf life from samples aged in heated chambers.
data Options {
  file: cli.FileOrDash,  // a CSV file with columns chamber,celsius,days,value, or - for stdin
  shelf: Celsius,  // the temperature at which the paper will be kept
  loss: Loss,  // how much of the starting value may be lost
  confidence: Confidence = 95.0,  // the confidence level of the intervals
}

Options is cli.Cli {
  file as "FILE",
  shelf as "--shelf CELSIUS",
  loss as "--loss PERCENT",
  confidence as "--confidence PERCENT"
}

fn run(options: Options) {
  // Nothing is printed unless the fit was accepted.
  claim before io.write_stdout(_) { arrhenius.fit returned _ }

  // Nor unless its decay is clear of the scatter, at the confidence that was asked for.
  claim before io.write_stdout(_) {
    every arrhenius.fit returned fit { not prediction.may_be_scatter(fit, options.confidence) }
  }

  claim never uses Stdout except [io.write_stdout]

  chambers = measurements.read(io.reader_or_stdin(options.file.path()).read_all())
  question = Question { shelf: options.shelf, loss: options.loss, confidence: options.confidence }
  io.write_stdout(report.answer(arrhenius.fit(chambers), question))
}

fn complain(exit_code: u8, message: Str) -> u8 {
  io.report(exit_code, "paperlife: {system.unquoted_line(message)}")
}

fn main() -> u8 {
  options = cli.read<Options>("paperlife") catch e { return cli.report(e) }
  run(options) catch failure {
    return match failure {
      Refusal(refusal) => complain(1, "refused: {refusal.message()}")
      Problem(problem) => complain(2, problem.message())
      io.Error(reason) => complain(2, "{reason}")
    }
  }

  0
}
