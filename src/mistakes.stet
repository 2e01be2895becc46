// The ways that a line of a job can be wrong. Any of them could hide a setting that lingers, so a
// scan never goes on past one.

pub table Mistake | message: LogLine {
  stray_byte      | "there's a character that isn't part of a word or a comment"
  open_comment    | "a comment has no closing parenthesis"
  no_number       | "a letter has no number after it"
  too_many_digits | "a number has more than 9 digits before its point, or more than 6 after it"
  unknown_letter  | "a word begins with a letter that the language doesn't have"
  unknown_code    | "there's a G or M code that the language doesn't have"
  repeated        | "two words set the same thing"
  negative        | "F, S and P can't be negative"
  bad_bit         | "T has to be a whole number from 1 to 999"
  bad_fixture     | "G10 needs a P from 1 to 6"
  bad_dwell       | "G4 needs a P, and can't have X, Y or Z"
  stray_p         | "P only goes with G4 or G10"
  stray_centre    | "I and J only go with an arc"
  no_centre       | "an arc needs I or J"
  no_feed         | "a cutting move needs a feed, and no F above zero has been given"
  bad_inches      | "a length in inches isn't a whole number of nanometres, or is 1,000 km or more"
  too_far         | "a position or an offset comes to 1,000 km or more"
}
