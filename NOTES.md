# Notes
README.md's method defines these terms: samples that *show their scatter*, *clear* decay, a chamber that
has *barely aged*, t and its degrees of freedom f, the laws' scores and the three factors.

## Rules that must always hold
1. I get no lifetime from data at a single temperature, however many chambers supplied it.
2. I get no lifetime from a fit whose activation energy is zero or negative.
3. Under either law, the interval carries the uncertainty of the slope, of the intercept and their
   correlation, and of any estimated start. So a distant extrapolation holds the truth as often as it says,
   if my paper follows the Arrhenius law and the law that I chose, my file and options say what I meant,
   and each row is a separate sample with an error of its own. Any one study can still miss by luck. And
   intervals can miss more often than they say:
   - with only two chambers, a chamber that has barely aged, or two measurements in each chamber
   - on a hot shelf, where chambers differ by 15% or more
   - with unevenly aged chambers, if the shelf is among the ovens, if one with an error over 25% turns the
     third factor off, or if they differ by more than 20%
   - by Ekenstam's law, with hundreds of samples that scatter by about 10% or more, or dozens by 30%
   - with an `--until` close to an estimated start: within about 1% at 3% scatter, and farther with more
   - with readings that are rounded so coarsely that they hide their scatter
4. If my paper's decay follows the law that I chose, first order or Ekenstam's, and the Arrhenius law,
   exact data gives me its true activation energy and lifetime, in any unit. Decay that follows neither
   law gets no model or warning of its own.
5. None of my measurements is skipped or misread silently. A bad one is refused, with its line. The one
   exception is a mistyped row between two stray quotes, which can pass for part of a note.
6. I never see an infinity, a NaN or a backward interval in place of an answer.
7. Where my samples show their scatter, I get no lifetime unless decay is clear of it at two different
   temperatures. If it is, I'm not refused as scatter, and every chamber stays in the fit.
8. The intervals of the life, the energy and ln A are never narrower than any of the three factors that
   applies calls for. Where my samples show their scatter, nor are they narrower than chambers that differ
   by 5% call for. The third factor applies just where they show it, there are three or more chambers, and
   none has an unrounded standard error over 25%.
9. The law that I didn't choose never changes a number or causes a refusal.
10. A start is never guessed. If one is needed and I give none, I'm refused unless there's a day-0 reading
    and my samples show their scatter.
11. I get no lifetime until a value that isn't below the start that I gave, or the estimated start's
    unrounded low end.
12. I get each of these warnings just when it applies, once, right under the lifetime and in this order.
    No warning changes a number or causes a refusal. Those marked * need samples that show their scatter.

    | The warning | When it applies |
    |-|-|
    | Scatter can pass for decay | My samples don't show their scatter. |
    | The other law fits clearly better * | My law's score exceeds the other's times (1 + t²/f). |
    | The decay law can't be checked * | No chamber has three different times. |
    | Two chambers always fit a line | There are only two chambers. |
    | A chamber has aged little, for each in the report's order | Its standard error is over 25%. |
    | Right after each of those, that it has aged faster than the line allows * | Its rate less t standard errors is also above the final line's rate at its temperature. |
    | A chamber's measurements are repeated, for each in the report's order * | Each of them appears at least twice, with days and value equal as numbers. |
    | Heat may have no effect | The activation energy's interval reaches zero. |
    | Check `--shelf` | The shelf is hotter than every chamber. |
    | Check the file's temperatures | A chamber is above 150 °C. |
    | Check `--start` | It isn't ignored, and it's above twice the file's highest value or below half its lowest. |

13. With `--brief`, I get a row just when I'd get a report, and otherwise the same message and exit code.
    The row has the report's numbers, written the same way, and standard output has nothing else. The
    report's warnings follow on standard error, in its words and order.
14. Names that differ only in invisible characters or the kind of space are one chamber. Before a name is
    trimmed, each tab, line break (CR LF is one) or other white space becomes one space, so two in a row
    stay two. Every other control character is dropped, as is any that Unicode calls default ignorable.
    Case counts, but how an accent is stored doesn't. A name that's left empty is refused, with its line.

## Other rules that a user would notice
The options:
- `--confidence` is from 50 to below 100, and `--loss` is above 0 and below 100.
- `--until` and `--start` are finite and above 0, and are printed unrounded. A bad `--start` exits 2
  even where a good one would be ignored.

The file:
- Headings may be in any case. Empty rows and spaces around a cell, no-break ones too, are ignored.
- A quoted cell that has a line break is refused with its line if it has three or more numbers between
  commas or line breaks, or if it has four or more commas and both begins and ends with a comma or a
  line break. That's what a pair of stray quotes, such as ditto marks, makes of a row.

The fit:
- Only equal temperatures count as one. Chambers at 80 and 80.1 °C are at two.
- An activation energy counts as zero if the fitted rate changes by no more than one part in a
  billion from the coolest chamber to the hottest. The same goes for a chamber's decay over its run,
  which under Ekenstam's law is the rise in 1/value as a share of its weighted mean.
- The samples' scatter is taken as at least one part in a billion, in judging clear decay too.
- Where a rate is above a first fit of the line, its error is taken relative to the line's rate, so
  that a barely aged chamber can't gain weight by luck. That can take it past 50% only for a chamber
  that's named as barely aged. Any other chamber that's far off the line widens the intervals.

The refusals:
- If decay isn't clear, and a chamber shows no decay or the energy isn't positive, the refusal gives
  that other reason.
- A life whose interval doesn't fit in a 64-bit float is refused, and so is one whose estimated start's
  doesn't. The two refusals about the start come before that one, and after all the others.
- An Ekenstam rate is in the reciprocal of the value's unit. One that a 64-bit float can't hold to a
  part in a billion is refused as too large or too small.

The output:
- A year is 365.25 days.
- Where the samples don't show their scatter, the rates' standard errors are shown as "unknown".
- With `--brief`, a warning that can't be written is a failure to write. It exits 2, though the row has
  been printed by then.
