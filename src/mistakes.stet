// The ways that a line of a job can be wrong. Any of them could hide a setting that lingers, so a
// scan never goes on past one.

pub table Mistake | message: LogLine {
  stray_byte      | "there's a character that isn't part of a word or a comment"
  open_comment    | "a comment has no closing parenthesis"
  no_number       | "a letter has no number after it"
  too_many_digits | "a number has more than 9 digits before its point, or more than 6 after it"
  unknown_letter  | "a word begins with a letter that the language doesn't have"
  unknown_code    | "there's a G or M code that the language doesn't have"
  repeated        | "two words set the same thing"
  negative        | "F, S and P can't be negative"
  bad_bit         | "T has to be a whole number from 1 to 999"
}
