// Answers that several tests expect. They're typed out here, so that they check the narrator's.

pub const is_final = "The game is over, and the result is final.\n"
pub const none_left = "You have no lifelines left.\n"
pub const left_unfinished = "You left that game unfinished, so it counts as a loss at"
pub const level_list = "To change the level, type level and one of: practice, easy, medium, hard.\n"

pub const no_retry_yet = "There's no retry until the game is over.\n"
pub const retry_notice = "This is a retry, and it isn't scored.\n"
pub const of_origin = "In the game that you're retrying:\n"

pub const no_review_yet = "There's no review until the game is over.\n"
pub const no_slips = "There are no slips to review.\n"
pub const west_slip = "Move 2: west cost you 1 move. The hint would have been east."
pub const losing_mark = "This slip lost the game."

pub const no_score = """
  At easy: 0 wins and 0 losses.
  At medium: 0 wins and 0 losses.
  At hard: 0 wins and 0 losses.

  """

// Returns what `score` prints when only one level has any games.
pub fn score_of(level: Str, tally: Str) -> Text {
  no_score.replace("{level}: 0 wins and 0 losses", "{level}: {tally}")
}
