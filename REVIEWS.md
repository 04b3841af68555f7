# Reviews

## 2027-01-06, at 4388665
**No bug found.** Some known limits reach further than they're worded, and are listed below.

### What I tried
- 8,000 drawn studies against a model that I wrote from README.md and NOTES.md, under both laws, with
  every option and with copied rows. Each life, interval, warning and refusal matched, and each
  `--brief` run had its report's numbers, warnings or refusal.
- Odd files: a byte-order mark, CRLF, stray quotes and ditto marks, notes of several lines, odd names and
  numbers, empty rows, a file pasted twice or cut short, and temperatures that are equal or almost so.
- Each value and time of the two examples, ten times too large or too small. Each was refused, or got
  an interval that held the example's life.
- Options at their limits, a link, pipes, the program's own output as its input, and closed or full outputs.
- Five million rows, and 500,000 chambers: 2 seconds each.
- How often the 95% interval misses, in about 60 kinds of simulated study.

### For the owner to decide
Runs are with `--shelf 20 --loss 50`, unless they say otherwise. Simulated papers have 100 kJ/mol, and
their chambers differ by 5%, unless they say otherwise.

1. **Should a study with only two times be warned that its law can't be checked?** Both laws fit any two
   times, so the wrong-law warning can't tell them apart. With replicates, the warning about two
   measurements isn't given either. This Ekenstam paper's life is 100 years. The default law gives
   "11.3 years (95% interval: 2.79 to 45.5)" with no warning, and `--decay ekenstam` gives 99.4. Each
   reading below is a row:

   | Chamber | °C | Day 0 | Day 120 |
   |-|-|-|-|
   | A | 60 | 1198, 1202 | 824, 828 |
   | B | 70 | 1198, 1202 | 520, 524 |
   | C | 80 | 1198, 1202 | 265, 269 |
   | D | 90 | 1198, 1202 | 119, 123 |

2. **Should chambers that can't be in °C get a warning, as a hot shelf does?** examples/tensile.csv gives
   216 years. With its temperatures in °F it gives 75,600, and in kelvin 3.39e30, with no warning.
3. **Should rule 3's two newest exceptions be worded more widely?** The causes are the ones that you
   accepted, but the rule as written is false in these cases, nearly always with no warning:
   - Ekenstam's weights matter below 20% scatter. With 16 chambers of 50 samples, aged to a third of the
     start, the life at 75 °C was missed in 10% of 2,000 studies at 10% scatter, and in 25% at 15%. They
     matter without hundreds of samples too: 8% with 60 samples at 30%. At 20 °C all of these held.
   - "Within about 1%" of an estimated start grows with the scatter. At 10% scatter, with four day-0
     readings and an end 2% below the true start, 379 of 12,000 studies got a life. Of those, 11% missed
     at 20 °C and 29% at 75 °C. README.md's own case missed in 6% at 20 °C, but in 15% at 75 °C.
4. **Should rounding set a floor on the scatter?** Take room controls at 23 °C that read 100 and 99 on
   days 0 and 30, and an oven at 90 °C that reads 100, 90 and 81 on days 0, 15 and 30. One last digit
   passes for clear decay, and gives "6.71 years (95% interval: 3.42 to 13.2)" with errors of 0.0%. The only
   warning is about two chambers. With 91 in place of 90, it's refused.
5. **Should copies across chambers get a warning?** Chambers A and D of examples/tensile.csv give 145 to
   329 years, and a warning. Pasted again under new names, they give 168 to 283, and none. One set of
   day-0 readings copied into four chambers made the life at 75 °C miss in up to 10% of studies.
6. **Is rule 5 meant to cover stray quotes around a mistyped row?** Add a column of notes to
   examples/tensile.csv, with `"torn` on line 3 and `redo"` on line 4, and type line 4's value as `48.O`.
   Line 4 is skipped with no message. It's valid CSV, and takes both mistakes at once.

### Limits that are already accepted
These are as README.md says, and can still mislead:
- Two chambers that differ by 15% missed in 42% of studies, and before-and-after readings with a cool
  chamber in 16%. One oven with room controls got a life in 2.4%, and all of those missed. Each had a
  warning, which a spreadsheet of `--brief` rows wouldn't show.
- Chambers that differ by 20% missed the life at 110 °C in 7%.
- Decay that follows neither law can be far off. A 100-year paper whose logarithm falls with the root of
  time got 2.12 years (0.315 to 14.3), and was told to try Ekenstam's law.
