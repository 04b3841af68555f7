// Answers the conservator's question, in words and a table, or in a row for a spreadsheet.
import printf
import unicode
import ./arrhenius { Fit }
import ./figures { Figures, show }
import ./prediction { Interval, Prediction, Question }
import ./student { Confidence }
import ./warnings { Warning }

const life_figures = 3

// The warnings are kept apart from the row, so that they aren't pasted with it.
pub data Brief { row: Text, warnings: Text }

pub fn answer(fit: Fit, question: Question) -> Text {
  // It's refused just when the prediction is.
  spec asked_for = prediction.predict(fit, question)
  claim succeeds == (asked_for succeeds)

  // The warnings go right under the lifetime, so that it's never passed on without them.
  claim if succeeds {
    result
      == life_lines(asked_for.years, question)
        + warning_lines(warnings.find(fit, asked_for, question.shelf))
        + details(fit, asked_for, question.confidence)
  }

  predicted = prediction.predict(fit, question)
  life_lines(predicted.years, question)
    + warning_lines(warnings.find(fit, predicted, question.shelf))
    + details(fit, predicted, question.confidence)
}

pub fn brief_answer(fit: Fit, question: Question) -> Brief {
  // It has the same refusals, life and warnings as `answer`.
  spec asked_for = prediction.predict(fit, question)
  claim succeeds == (asked_for succeeds)
  claim if succeeds {
    result.row == life_row(asked_for.years, question)
      and result.warnings == warning_lines(warnings.find(fit, asked_for, question.shelf))
  }

  predicted = prediction.predict(fit, question)
  Brief {
    row: life_row(predicted.years, question),
    warnings: warning_lines(warnings.find(fit, predicted, question.shelf)),
  }
}

fn life_row(years: Interval, question: Question) -> Text {
  // Its numbers are written just as `life_lines` claims to write them.
  claim result
    == "{question.shelf.text()},{show(years.estimate, 3)},"
      + "{show(years.low, 3, :down)},{show(years.high, 3, :up)}\n"

  (estimate, low, high) = rounded(years, life_figures)
  "{question.shelf.text()},{estimate},{low},{high}\n"
}

fn life_lines(years: Interval, question: Question) -> Text {
  // They open with the shelf and end that were asked for.
  spec opening = "Shelf life at {question.shelf.text()} °C, until "
  claim match question.end {
    :loss(loss) => result.starts_with("{opening}{loss.text()}% is lost:\n")
    :until(value) => result.starts_with("{opening}the value falls to {value.text()}:\n")
  }

  // They close with the life, and its interval rounded outward.
  claim result.ends_with(
    ":\n  {show(years.estimate, 3)} years ({question.confidence.text()}% interval: "
      + "{show(years.low, 3, :down)} to {show(years.high, 3, :up)})\n"
  )

  // The prover can't follow a float that's interpolated without `text`.
  end = match question.end {
    :loss(loss) => "{loss.text()}% is lost"
    :until(value) => "the value falls to {value.text()}"
  }

  """
    Shelf life at {question.shelf.text()} °C, until {end}:
      {with_interval(years, life_figures, " years", question.confidence)}

    """
}

fn details(fit: Fit, predicted: Prediction, confidence: Confidence) -> Text {
  law_line = if fit.law == :ekenstam { "Decay: Ekenstam's law\n" } else { "" }
  start_line = match predicted.start {
    :not_needed => ""
    :given(value) => "Starting value: {value} (given)\n"
    :estimated(start) => "Starting value: {with_interval(start, 4, "", confidence)}\n"
  }

  energy = with_interval(predicted.energy, 4, " kJ/mol", confidence)
  """

    {law_line}{start_line}Activation energy: {energy}
    ln A: {with_interval(predicted.log_factor, 4, " for A per day", confidence)}
    Correlation of slope and intercept: {fit.line.correlation().to_fixed(5)}

    {rate_table(fit)}
    """
}

fn warning_lines(found: [Warning]) -> Text {
  // Each warning has its line, in order.
  claim result == found.flat_map(warning => warning_line(warning).bytes)

  var lines = ""
  for warning in found { lines.add(warning_line(warning)) }
  lines
}

fn warning_line(warning: Warning) -> Text {
  "Warning: {printf.replace_control_chars(warning.message())}.\n"
}

fn with_interval(interval: Interval, count: Figures, unit: Str, confidence: Confidence) -> Text {
  (estimate, low, high) = rounded(interval, count)
  "{estimate}{unit} ({confidence.text()}% interval: {low} to {high})"
}

// The estimate, and then the ends. Those are rounded outward, so that rounding never narrows an
// interval.
fn rounded(interval: Interval, count: Figures) -> (Text, Text, Text) {
  (
    show(interval.estimate, count),
    show(interval.low, count, :down),
    show(interval.high, count, :up),
  )
}

fn rate_table(fit: Fit) -> Text {
  var rows: List<List<Text>> = [["Chamber", "°C", "Samples", "Rate per day", "Std. error"]]
  for rate in fit.rates {
    error = if fit.shows_scatter() {
      "{(100.0 * rate.relative_error).to_fixed(1)}%"
    } else {
      "unknown"
    }

    rows.push([rate.chamber, "{rate.celsius}", "{rate.sample_count}", show(rate.per_day, 3), error])
  }

  unicode.format_table(rows, [:left, :right, :right, :right, :right])
}
