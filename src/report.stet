// Answers the conservator's question, in words and a table.
import printf
import unicode
import ./arrhenius { Fit }
import ./figures { Figures, show }
import ./measurements { Celsius }
import ./prediction { Interval, Loss }
import ./student { Confidence }
import ./warnings

pub data Question { shelf: Celsius, loss: Loss, confidence: Confidence }

pub fn answer(fit: Fit, question: Question) -> Text {
  predicted = prediction.predict(fit, question.shelf, question.loss, question.confidence)

  // They go right under the lifetime, so that it's never passed on without them.
  var warning_lines = ""
  for warning in warnings.find(fit, predicted, question.shelf) {
    warning_lines.add("Warning: {printf.replace_control_chars(warning.message())}.\n")
  }

  """
    Shelf life at {question.shelf} °C, until {question.loss}% is lost:
      {with_interval(predicted.years, 3, "years", question.confidence)}
    {warning_lines}
    Activation energy: {with_interval(predicted.energy, 4, "kJ/mol", question.confidence)}
    ln A: {with_interval(predicted.log_factor, 4, "for A per day", question.confidence)}
    Correlation of slope and intercept: {fit.line.correlation().to_fixed(5)}

    {rate_table(fit)}
    """
}

// The ends are rounded outward, so that rounding never narrows an interval.
fn with_interval(interval: Interval, count: Figures, unit: Str, confidence: Confidence) -> Text {
  ends = "{show(interval.low, count, :down)} to {show(interval.high, count, :up)}"
  "{show(interval.estimate, count)} {unit} ({confidence}% interval: {ends})"
}

fn rate_table(fit: Fit) -> Text {
  var rows: List<List<Text>> = [["Chamber", "°C", "Samples", "Rate per day", "Std. error"]]
  for rate in fit.rates {
    error = if fit.sample_freedom == 0 {
      "unknown"
    } else {
      "{(100.0 * rate.relative_error).to_fixed(1)}%"
    }

    rows.push([rate.chamber, "{rate.celsius}", "{rate.sample_count}", show(rate.per_day, 3), error])
  }

  unicode.format_table(rows, [:left, :right, :right, :right, :right])
}
