# Notes

## Open questions about the spec
1. **Is it acceptable that unevenly aged chambers can still look too sure in three cases?** The third
   factor is as you gave it, and rule 3 lists these as exceptions until you decide. Each share is of the
   95% intervals from 20,000 simulated studies.
   - It comes from the slope, so it does less for a shelf among the ovens. Where only the middle chambers
     are well aged and chambers differ by 14%, the life at 75 °C was missed in 7% of unwarned studies with
     four chambers, and in 10% with seven. At 20 °C it was missed in 3%.
   - One chamber with an error over 25% turns it off. With 360 days at 60 °C, 14 at each of 70, 80 and
     90 °C, and chambers that differ by 14%, that happened in 43% of studies. Of those, 12% missed at 20 °C,
     against 3% of the rest. They do get the warning that a chamber has aged little.
   - Where chambers differ by 30%, up to 6% of unwarned studies missed at 20 °C.

## Rules that must always hold
1. I get no lifetime from data at a single temperature, however many chambers supplied it.
2. I get no lifetime from a fit whose activation energy is zero or negative.
3. Under either law, the interval carries the uncertainty of the slope, of the intercept and their
   correlation, and of any estimated start. So a distant extrapolation holds the truth as often as it says,
   if my paper follows the Arrhenius law and the law that I chose, my file and options say what I meant,
   and each row is a separate sample with an error of its own. Any one study can still miss by luck. And
   intervals can miss more often than they say:
   - with only two chambers, a chamber that has barely aged, or two measurements in each chamber
   - on a hot shelf, where chambers differ by 15% or more (7% at 110 °C in my simulations)
   - with unevenly aged chambers, on a shelf among the ovens, or where they differ by more than 20%
   - by Ekenstam's law, with hundreds of samples that scatter by about 10% or more, or dozens by 30%
   - with an `--until` close to an estimated start: within about 1% at 3% scatter, and farther with more
   - with readings that are rounded so coarsely that they hide their scatter
4. If my paper's decay follows the law that I chose, first order or Ekenstam's, and the Arrhenius law,
   exact data gives me its true activation energy and lifetime, in any unit. Decay that follows neither
   law gets no model or warning of its own.
5. None of my measurements is skipped or misread silently. A bad one is refused, with its line. The one
   exception is a mistyped row between two stray quotes, which can pass for part of a note.
6. I never see an infinity, a NaN or a backward interval in place of an answer.
7. Where my measurements show their scatter, I get no lifetime unless decay is clear of it at two
   different temperatures. If it is, I'm not refused as scatter, and every chamber stays in the fit.
8. Where they can't show it, with two measurements in every chamber, I'm told so right under the
   lifetime, before any other warning.
9. Where my measurements show their scatter, no interval is narrower than chambers that differ by 5%
   call for.
10. Where they show it, I'm warned of a chamber that has aged faster than the line allows just when its
    standard error is over 25%, and its rate less t standard errors is above the final line's rate at
    its temperature. That t is the one that judges clear decay. The warning changes no number.
11. Where they show it, I'm warned that a chamber's measurements are repeated just when each of them
    appears at least twice, with days and value equal as numbers. Every row still counts, and the
    warning changes no number.
12. The law that I didn't choose never changes a number or causes a refusal.
13. Where my measurements show their scatter, I'm warned that the other law fits clearly better just
    when my law's score exceeds the other's times (1 + t²/f), and before any other warning. That t is
    the one that judges clear decay, and f is its degrees of freedom.
14. I get no lifetime until a value that isn't below the start that I gave, or the estimated start's
    unrounded low end.
15. A start is never guessed. If one is needed and I give none, I'm refused unless there's a day-0
    reading and my measurements show their scatter.
16. With `--brief`, the row's numbers are the ones that the full report gives for the same file and
    options, written the same way. I get a row just when I'd get a report, and otherwise the same message
    and exit code.
17. `--brief` hides no warning. I get the report's warnings, in its words and order, on standard error
    right after the row. Standard output has the row and nothing else.
18. The intervals of the life, the energy and ln A are never narrower than any of README.md's three
    factors that applies calls for. The third, from a line with equal weights, applies just where my
    measurements show their scatter, there are three or more chambers, and none has an unrounded standard
    error over 25%. It changes no other number.
19. Where my measurements show their scatter, I'm warned that the decay law can't be checked just when no
    chamber has three different times. That follows any warning that the other law fits better, and
    precedes the rest.
20. I'm warned once to check the file's temperatures just when a chamber is above 150 °C. That follows all
    the other warnings, except rule 21's.
21. I'm warned, last, to check `--start` just when it isn't ignored, and it's above twice the file's highest
    value or below half its lowest. No warning of rules 19 to 21 changes a number or causes a refusal.
22. Names that differ only in invisible characters or the kind of space are one chamber. Each tab, line
    break or other white space counts as one space, and every other control character is dropped, before
    trimming. A name that's left empty is refused, with its line.

## Other rules that a user would notice
- A chamber that shows no decay refuses the whole file, and is named. It's never dropped silently.
- A positive activation energy whose interval reaches zero gets a prediction, with a warning.
- Only equal temperatures count as one. Chambers at 80 and 80.1 °C are at two.
- An activation energy counts as zero if the fitted rate changes by no more than one part in a
  billion from the coolest chamber to the hottest. The same goes for a chamber's decay over its run,
  which under Ekenstam's law is the rise in 1/value as a share of its weighted mean.
- The samples' scatter is taken as at least one part in a billion, in judging clear decay too. The
  readings' rounding sets no floor on it.
- If decay isn't clear, and a chamber shows no decay or the energy isn't positive, the refusal gives
  that other reason.
- If no chamber has three different readings, the other rows are copies that show no scatter. So the
  study counts as one with two measurements in each chamber. Otherwise every row is a sample.
- Two chambers with two measurements each are refused, since nothing shows their uncertainty.
- With two measurements in every chamber, the rates' standard errors are shown as "unknown".
- A life whose interval doesn't fit in a 64-bit float is refused, and so is one whose estimated start's
  doesn't. The two refusals about the start come before that one, and after all the others.
- An Ekenstam rate is in the reciprocal of the value's unit. One that a 64-bit float can't hold to a
  part in a billion is refused as too large or too small.
- A warning follows the lifetime if there are only two chambers, a rate's standard error is over 25%,
  the activation energy's interval reaches zero, or the shelf is hotter than every chamber.
- The warning that a chamber has aged faster than the line allows comes right after the one that it has
  barely aged. Those about repeated measurements follow all of these, in the table's order, and come
  before the one about the energy.
- Where a rate is above a first fit of the line, its error is taken relative to the line's rate, so
  that a barely aged chamber can't gain weight by luck. That can take it past 50% only for a chamber
  that's named as barely aged. Any other chamber that's far off the line widens the intervals.
- With `--brief`, a warning that can't be written is a failure to write. It exits 2, though the row has
  been printed by then.
- `--confidence` is from 50 to below 100, and `--loss` is above 0 and below 100. A year is 365.25 days.
- `--until` and `--start` are finite and above 0, and are printed unrounded. A bad `--start` exits 2
  even where a good one would be ignored.
- The 5% by which chambers differ is in their rates, so it sets no floor on the start's interval.
- The file is UTF-8, with commas and decimal points. Columns may be in any order and any case. Other
  columns, empty rows and spaces around a cell, no-break ones too, are ignored. Chambers' names are
  case-sensitive, but how an accent is stored doesn't count.
- In a name, CR LF is one line break, and so one space. Two spaces in a row stay two. The invisible
  characters are the control characters and those that Unicode calls default ignorable.
- A quoted cell that has a line break is refused with its line if it has three or more numbers between
  commas or line breaks, or if it has four or more commas and both begins and ends with a comma or a
  line break. That's what a pair of stray quotes, such as ditto marks, makes of a row.
