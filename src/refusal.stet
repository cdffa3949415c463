// Why a command was refused. The reader gets "ERR", the case's name and its explanation.
pub table Refusal | explanation: Str {
  unknown         | "That isn't a command."
  too_long        | "That line is too long."
  not_now         | "You can't do that now."
  too_few_answers | "A pair needs two answers that aren't SKIP, so please start again."
  line_full       | "Too many readers are waiting. Please try again later."
  bad_code        | "No debate has that code."
}
