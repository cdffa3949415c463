// Why a command was refused.
import ./protocol { concede_command }

pub table Refusal                      | explanation: Str {
  unknown                              | "That isn't a command. HELP lists them."
  too_long                             | "That line is too long."
  bad_text                             | "Follow that with up to 1,000 bytes of text, with no control characters."
  bad_number                           | "Follow that with a number, as the NEXT line shows."
  bad_label                            | "Follow that with the summary's number and letter, as in ACCEPT 1a."
  not_now                              | "You can't do that now."
  too_few_answers                      | "A pair needs two answers that aren't SKIP, so please start again."
  line_full                            | "Too many readers are waiting. Please try again later."
  holds_full                           | "Too many places are held. You keep yours while you stay on the line."
  too_many_joins                       | "Your address has joined too often. Please try again later."
  too_many_texts                       | "Your address has sent a day's texts. Please come back later with RESUME."
  too_many_holds                       | "Your address has typed LATER too often in a day. Your place is as it was."
  bad_code                             | "No debate or place has that code. A place may have been left or lost."
  say_it_back_first                    | "Say it back first. Nobody moves on until the summary is accepted."
  not_your_turn                        | "It's your partner's turn."
  no_such_point                        | "There's no point with that number."
  own_point                            | "That's your own point."
  not_your_point                       | "Only its author can reword a point."
  too_many_rewordings                  | "That point has been reworded three times."
  words_conceded                       | "Your partner conceded that point as it's worded, so it can't change."
  old_wording(point: Int, latest: Int) | "That isn't the latest wording."
  never_understood                     | "That point was never understood, so it can't be rebutted or conceded."
  already_conceded                     | "You have conceded that point."
  old_summary                          | "That isn't the summary that's waiting for you."
  debate_full                          | "The debate has no room for more points."
  debate_over                          | "The debate is over."
  old_draft                            | "That isn't the latest draft."
  already_approved                     | "You have approved this draft."
  closed                               | "This debate is closed."
  erased                               | "This debate has been erased."
  no_such_record                       | "No record has been published with that number."
}

// Returns the line that the reader gets.
pub fn Refusal.report(self) -> Text {
  sentences: Text = match self {
    :old_wording(point, latest) =>
      "{@explanation} To concede the latest, type {concede_command(point, latest)}"
    else => @explanation
  }

  "ERR {@name} {sentences}\n"
}
