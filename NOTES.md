# Notes

## Open questions
None.

## Rules that must always hold
1. My partner gave the opposite answer to mine on the question that we debate, and we agree on at least one other.
2. Nobody rebuts my point until I have accepted their summary of it.
3. The record never puts words in my mouth. It says that I conceded a point, or accepted a summary, only if I did.
4. Nothing is published unless both of us approved exactly that record, and it never changes afterward.
5. Until then, nobody but the two of us can read our debate or speak in it.
6. Whatever the relay has confirmed is still there after I hang up, or after it crashes.
7. No other address can spend my allowance of texts, and running out never stops us from ending and publishing our debate.
8. On an 80-column terminal, nothing that my partner types can pass for a line of the relay's, and none of their words is lost. That doesn't cover typing while a reply is arriving.
9. My held place ends only when I'm paired, leave or let the hold run out. I'm never paired twice, or after being told `LEFT`.
10. Without a hold, I'm never paired with someone who's away, or while I am.
11. However the questions change, I'm paired and described only by answers that I gave to those very words.
12. Only I can reword my point.
13. Once I'm told `REWORDED`, the record has my new words for that point, and not the old ones.
14. I concede only the very words that my `CONCEDE` names.
15. Every new draft marks each point that was reworded.
16. Unasked news never begins on the row where I'm typing.

## Other rules
- Readers are paired every 10 seconds. A round first pairs those who are connected, held or not. It then pairs the held readers who remain, connected or not, but only if they're close or have both been in line for 24 hours.
- Two readers are close if they agree on more questions than they differ on, and at least one feels strongly on some question where they differ.
- A wait counts from joining the line. `LATER`, `RESUME` and restarts don't change it, and none of them is a vote or a join.
- If just one of a pair is connected when it's made, that reader goes first. Otherwise Yes does.
- A hold runs out 7 days after the latest `LATER`, to the millisecond, though `HELD` only gives the UTC date. Only the call that typed `LATER` is sent `HELD`.
- Without a hold, a place lasts until its reader's last call ends, or the relay restarts. That goes for a reader whose hold runs out during a call, too. They aren't told, and their next `LATER` is a new hold on the same place.
- `LEAVE` ends a place, held or not, and each of its reader's calls is told `LEFT`. The code of a place that was left or lost gets `bad_code`. Outside the line, `LATER` and `LEAVE` get `not_now`.
- A held answer follows its question's exact text, and a question that the reader was never asked counts as `SKIP`. If a question is dropped and later restored, its answer counts again. A reader left with under two answers keeps their place, and is advised to `LEAVE` and `START` again.
- A sheet of answers is only saved by `LATER`. It's erased when its place ends, and is gone from the files within a day. Votes and a debate's common ground stay.
- Whoever has waited longest gets their best partner first. A pair's score is its sharpest difference, times the total rarity of the answers that it shares. A tie goes to the longer wait, and then to the earlier question.
- `YES!` agrees with `YES`. `SKIP` neither agrees nor differs, and a reader needs two other answers to join.
- Rarity counts everyone who has ever joined the line. Rewording a question starts its count again, and doesn't affect debates that have begun.
- The record shows the pair's common ground, but none of their other answers, and no names.
- The record wraps text at 76 columns, and marks every line of a reader's words with `>`. A word that's too wide for a line is split, even if it's a link. Emoji and combining marks count as the most room that a terminal may give them, so their lines can be shorter.
- News that's over 78 columns is wrapped at 76 by the same rules, with `> ` before each later line. A run of spaces in it becomes one, and nothing shows whether a break was a space or a split word. Only news with a reader's words is wrapped.
- The `BYE` for a quiet call or a shutdown comes unasked, so it begins with an empty line too. The greeting doesn't, and nor does the `BYE` of a relay that's full.
- Clarifications, and summaries that weren't accepted, reach the partner but stay out of the record.
- A point that was understood, and then neither conceded nor rebutted, is shown as disputed.
- A point that has no accepted summary yet is shown and counted as never understood. If it was waiting for a summary or a verdict at `END`, a line under its words says so. A `DECLINE` closes a debate without adding that line to `TREE`.
- An `ACCEPT` gets `bad_label` unless it's followed by a number and then a, b or c.
- A point can have several rebuttals, and can be conceded after them. A conceded point can't be rebutted, and a concession can't be taken back.
- A point can be reworded three times, at any stage, until the record is published or declined. It keeps its number, its rebuttals, its tries, its outcome and any summary, even one that repeats the old words. The turn doesn't change, and two passes with a rewording between them are still in a row.
- New words for a conceded point get `words_conceded`, unless it has had its three rewordings.
- A rewording doesn't undo an acceptance, so the point can still be rebutted. Otherwise an author could dodge every rebuttal.
- A `CONCEDE` that would otherwise be taken gets `old_wording` if it names any wording but the latest, even one with the same words or one that doesn't exist, such as `1v0`. A label that isn't a number, or two with a `v` or `V` between them, gets `bad_number`.
- A rewording counts even if the words are the same. After the end, each makes a new draft, which both must approve.
- A draft or a record that an earlier release saved keeps its text, even if it lacks a mark or a line that this one would draw. Such a draft can still be published.
- The old words of a reworded point stay in the pair's own replay until the debate is erased.
- A code is for one place in line and the debate that it leads to, and works from several calls at once. A reader is told when their partner isn't there, and that they can hang up and `RESUME` later, unless the debate is closed. Nobody loses a turn for being slow.
- A call can't `START` or `RESUME` while it's in line, even with its own code, or until its debate is published or declined.
- A debate and its codes are erased 90 days after its last turn, and are gone from the files within another day. A published record stays.
- A text can have 1,000 bytes, with no control characters, and a debate 100 points. The line has 2,000 places, of which 1,000 may be held, and one address can join it 100 times an hour.
- An address may have 20 `LATER`s taken in any 24 hours, renewals included, and a restart resets that. They're counted apart from its texts. A `LATER` that's past both limits gets `holds_full`, which a renewal never does. A refusal costs nothing and changes nothing.
- Each text counts against its sender's address for 24 hours, so an allowance comes back a text at a time. A restart resets it. An IPv6 /48 is one address, as it is for joins.
- A text that's past the allowance gets `too_many_texts` only if nothing else refuses it. It uses up no try, the partner is told nothing, and the `NEXT` line still says what the debate is waiting for.
- A joined reader's hour is counted for each call, and any byte is input, even partway through a line. Every action that's taken for the partner restarts it, including `APPROVE` and `DECLINE`. A refused command of theirs doesn't, and nor do `AWAY`, `BACK` or the reader's own moves from another call.
- The relay hangs up after 10 minutes with no input, with no warning, on a caller who hasn't joined or has left the line. It also hangs up after a wrong code, a first line that isn't a command, or a change that it couldn't save. `RESUME` shows whether that change was kept.
