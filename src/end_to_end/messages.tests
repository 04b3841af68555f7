// What the program is expected to say. The words are written out here, apart from the program's
// own.
import server/scenarios { CommandResult }

pub fn refused(reason: Str) -> CommandResult {
  CommandResult { exit_code: 1, stderr: "paperlife: refused: {reason}\n" }
}

pub fn bad_input(problem: Str) -> CommandResult {
  CommandResult { exit_code: 2, stderr: "paperlife: {problem}\n" }
}

pub fn bad_options(problem: Str) -> CommandResult { bad_input("{problem} (see --help)") }

// The reasons for a refusal that several tests expect.
pub const single_temperature =
  "all the data is from a single temperature, and an activation energy takes two or more"

pub const nothing_to_spare =
  "two chambers with two measurements each can't show their own uncertainty: add one more"

pub const energy_not_positive =
  "the fitted activation energy is zero or negative, so heat doesn't speed this aging"

pub const unclear_decay = "decay is clear of the scatter at fewer than two temperatures: "
  + "age the samples longer, or add a chamber"

pub const unknown_start = "the starting value can't be estimated: give --start"

pub const already_there = "the paper may already be at the --until value"

// The warnings, in the order that they're given.
pub const scatter_unseen_warning =
  "Warning: with two measurements in each chamber, scatter can pass for decay, "
    + "so the intervals are approximate."

pub fn better_law_warning(law: Str) -> Text {
  "Warning: the other decay law fits clearly better, so the life may be far off: "
    + "try --decay {law}."
}

pub const two_times_warning =
  "Warning: with two times in each chamber, the decay law can't be checked, "
    + "so the life may be far off."

pub const two_chambers_warning = "Warning: two chambers always fit a line, "
  + "so the intervals assume that chambers differ by only 5%."

pub fn barely_aged_warning(chamber: Str) -> Text {
  "Warning: chamber {chamber} has aged little beyond the scatter, "
    + "so the intervals are approximate."
}

pub fn faster_than_line_warning(chamber: Str) -> Text {
  "Warning: chamber {chamber} has aged faster than the line allows, "
    + "so the life may be far too long."
}

pub fn all_repeated_warning(chamber: Str) -> Text {
  "Warning: every measurement of chamber {chamber} is repeated, "
    + "so the intervals may be too narrow."
}

pub const energy_may_be_zero_warning =
  "Warning: the activation energy's interval reaches zero, so heat may have no effect."

pub const hot_shelf_warning =
  "Warning: the shelf is hotter than every chamber: check that --shelf is in °C."

pub const hot_chamber_warning =
  "Warning: a chamber is hotter than 150 °C: check that the file's temperatures are in °C."

pub const far_start_warning =
  "Warning: the start is far from every reading: check that --start is in the file's unit."
