# Reviews

## 2027-01-06, at 4388665
**No bug found.** Some known limits reach further than they're worded, and are listed below.

### What I tried
- 8,000 drawn studies against a model that I wrote from README.md and NOTES.md, under both laws, with
  every option and with copied rows. Each life, interval, warning and refusal matched, and each
  `--brief` run had its report's numbers, warnings or refusal.
- Odd files: a byte-order mark, CRLF, stray quotes and ditto marks, notes of several lines, odd names and
  numbers, empty rows, a file pasted twice or cut short, and temperatures that are equal or almost so.
- Each value and time of the two examples, ten times too large or too small. Each was refused, or got
  an interval that held the example's life.
- Options at their limits, a link, pipes, the program's own output as its input, and closed or full outputs.
- Five million rows, and 500,000 chambers: 2 seconds each.
- How often the 95% interval misses, in about 60 kinds of simulated study.

### For the owner to decide
Runs are with `--shelf 20 --loss 50`, unless they say otherwise. Simulated papers have 100 kJ/mol, and
their chambers differ by 5%, unless they say otherwise.

1. **Should a study with only two times be warned that its law can't be checked?** Both laws fit any two
   times, so the wrong-law warning can't tell them apart. With replicates, the warning about two
   measurements isn't given either. This Ekenstam paper's life is 100 years. The default law gives
   "11.3 years (95% interval: 2.79 to 45.5)" with no warning, and `--decay ekenstam` gives 99.4. Each
   reading below is a row:

   | Chamber | °C | Day 0 | Day 120 |
   |-|-|-|-|
   | A | 60 | 1198, 1202 | 824, 828 |
   | B | 70 | 1198, 1202 | 520, 524 |
   | C | 80 | 1198, 1202 | 265, 269 |
   | D | 90 | 1198, 1202 | 119, 123 |

2. **Should chambers that can't be in °C get a warning, as a hot shelf does?** examples/tensile.csv gives
   216 years. With its temperatures in °F it gives 75,600, and in kelvin 3.39e30, with no warning.
3. **Should rule 3's two newest exceptions be worded more widely?** The causes are the ones that you
   accepted, but the rule as written is false in these cases, nearly always with no warning:
   - Ekenstam's weights matter below 20% scatter. With 16 chambers of 50 samples, aged to a third of the
     start, the life at 75 °C was missed in 10% of 2,000 studies at 10% scatter, and in 25% at 15%. They
     matter without hundreds of samples too: 8% with 60 samples at 30%. At 20 °C all of these held.
   - "Within about 1%" of an estimated start grows with the scatter. At 10% scatter, with four day-0
     readings and an end 2% below the true start, 379 of 12,000 studies got a life. Of those, 11% missed
     at 20 °C and 29% at 75 °C. README.md's own case missed in 6% at 20 °C, but in 15% at 75 °C.
4. **Should rounding set a floor on the scatter?** Take room controls at 23 °C that read 100 and 99 on
   days 0 and 30, and an oven at 90 °C that reads 100, 90 and 81 on days 0, 15 and 30. One last digit
   passes for clear decay, and gives "6.71 years (95% interval: 3.42 to 13.2)" with errors of 0.0%. The only
   warning is about two chambers. With 91 in place of 90, it's refused.
5. **Should copies across chambers get a warning?** Chambers A and D of examples/tensile.csv give 145 to
   329 years, and a warning. Pasted again under new names, they give 168 to 283, and none. One set of
   day-0 readings copied into four chambers made the life at 75 °C miss in up to 10% of studies.
6. **Is rule 5 meant to cover stray quotes around a mistyped row?** Add a column of notes to
   examples/tensile.csv, with `"torn` on line 3 and `redo"` on line 4, and type line 4's value as `48.O`.
   Line 4 is skipped with no message. It's valid CSV, and takes both mistakes at once.

### Limits that are already accepted
These are as README.md says, and can still mislead:
- Two chambers that differ by 15% missed in 42% of studies, and before-and-after readings with a cool
  chamber in 16%. One oven with room controls got a life in 2.4%, and all of those missed. Each had a
  warning, which a spreadsheet of `--brief` rows wouldn't show.
- Chambers that differ by 20% missed the life at 110 °C in 7%.
- Decay that follows neither law can be far off. A 100-year paper whose logarithm falls with the root of
  time got 2.12 years (0.315 to 14.3), and was told to try Ekenstam's law.

## 2027-01-06, a second review, at 50ef400
**Two bugs found,** the second of them small. Runs are with `--shelf 20 --loss 50`, and simulated papers
have 100 kJ/mol, in chambers at 60, 70, 80 and 90 °C that differ by 5%, unless they say otherwise.

### Bug 1: with unevenly aged chambers, an ordinary shelf's interval misses too often
**Input.** A first-order paper whose life is 200 years. Each chamber's ln(rate) gets a normal error, by
which the chambers differ, and each reading scatters by 1%. This is one draw, where they differ by 14%:

| Chamber | °C | Days | Values |
|-|-|-|-|
| A | 60 | 0, 90, 180, 270, 360 | 99.1, 90.9, 83.0, 75.7, 69.6 |
| B | 70 | 0, 5, 10, 15, 20 | 99.8, 96.6, 94.5, 93.6, 93.3 |
| C | 80 | 0, 2, 4, 6, 8 | 100.4, 97.8, 97.9, 93.8, 92.9 |
| D | 90 | 0, 5, 10, 15, 20 | 102.4, 88.6, 75.7, 66.8, 57.8 |

**The right answer.** By rule 3, the 95% interval misses in at most 5% of such studies. None of the six
exceptions applies: there are four chambers of five samples, none is named as barely aged, the shelf is
cool, the law is first order, and no start is needed. SPEC.md too says that a distant extrapolation
never looks surer than it is.

**What it did.** That draw gets "494 years (95% interval: 335 to 728)", with no warning. One miss shows
nothing, so I drew 20,000 studies for each row here, and counted only those with no warning at all:

| Chambers differ by | Studies with no warning | Missed 200 years |
|-|-|-|
| 5% | 18,153 | 0.8% |
| 10% | 17,781 | 7.3% |
| 14% | 17,358 | 11.8% |
| 20% | 16,567 | 15.0% |

At 14%, it's much the same at −18 °C, and by Ekenstam's law from a given start. The 99% interval missed
in 2.6%. With 360 days at 60 °C and 14 in each other chamber, 9.3% missed. With all four aged equally
far, 4.4% did. I saw no departure from README.md's method, which the owner has settled, so here the
method and rule 3 disagree.

### Bug 2: a control character or a tab in a name makes a second chamber
**Input.** Put the invisible character U+007F after the `A` on lines 2 and 3:

    sed '2,3s/^A/A\x7f/' examples/tensile.csv | tmp/main - --shelf 20 --loss 50 --brief

**The right answer** is `20,216,144,322`, as without it. NOTES.md says that in a name, invisible
characters and the kind of space don't count.

**What it did.** It printed `20,216,151,308`, a narrower interval from five chambers, with no warning.
U+0000, U+001F and U+009D do the same, and so does a tab for the space in `Oven A`. With only chambers A
and D, the warning about two chambers is lost. On line 2 alone, the file is refused for a chamber with
one time. The full report's table does show the extra chamber.

### What else I tried, and found sound
- 60,000 files, half of them damaged examples and half with numbers at the ends of a float's range. None
  gave a panic, an infinity, a NaN or a backward interval.
- Odd spellings of numbers and options, lone CRs, UTF-16, semicolons, and terminal escapes in names.
- 16,384 more columns, a million empty rows, a 20 MB note and a name with 400,000 accents: under a second each.
- Odd file names, a folder, standard input that's closed, slow or partly read, and 200 runs that append
  their rows to one file at once.

I also simulated over 100 kinds of study, with unequal scatter, replicates that share an error, and shared or
nearly equal temperatures. Where they missed too often, it's above, below, or near an accepted limit.

### For the owner to decide
These go on from the first review's six. Its fourth, on rounding, was settled by the ticket that added
the 5% floor: the scatter gets no floor from the readings' rounding.

7. **Should a `--start` that's far from every reading get a warning?** Write examples/polymerization.csv as
   percentages of 1200, and ask for `--decay ekenstam --start 1200 --until 300`. The 437-year paper gets
   37.7 years (19.4 to 73.1), with no warning.
8. **Should an end that's far beyond every reading get one?** Take an Ekenstam paper aged until 20% is lost,
   with five samples a chamber and 2% scatter. Until a fifth of the start, the default law typically gave
   44% of the true life, and missed in 19% of 2,000 studies. Under 1% got any warning.
9. **Should rule 3 except replicates that share an error?** With ten samples at each of five times, at 3%
   scatter, and mostly with no warning:
   - If each chamber has its own sheet, and sheets differ by 10%, the estimated start looks too sure. The
     life until 10% below the true start missed in 8% at 20 °C, and in 39% at 75 °C.
   - If all chambers are sampled on days 0, 15, 30, 60 and 90, and the tester drifts by 3% between those
     days, the life at 20 °C missed in 10%.
10. **Should a clearly aged chamber that's far above the line be named too?** Take room controls at 20 °C
    that read 62.5, 61.0 and 59.5 on days 0, 365 and 730, which is a life of 28 years. Beside twelve ovens that
    agree on 200 years, at 0.5% scatter, they give 132 (77.1 to 226), with no warning. And the 25% limit is
    a cliff. Beside examples/tensile.csv, readings of 62.5, 61.2 and 60.0 on those days give 58.9 years
    (12.3 to 281) and no warning, but 62.5, 61.3 and 60.1 give 211 (138 to 323) and two.
11. **Should these slips in the options be caught?** On examples/tensile.csv, none gets a warning.
    `--shelf 68`, a room in °F, is no hotter than the chambers, and gives 0.54 years. `--loss 0.5`, meant
    as half, gives 1.56, and a `--brief` row doesn't show the loss. `--shelf 20 --shelf 30` answers for 30 alone.
