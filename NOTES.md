# Notes

## Open questions
None.

## Rules that must always hold
1. My partner gave the opposite answer to mine on the question that we debate, and we agree on at least one other. However the questions change, I'm paired and described only by answers that I gave to those very words.
2. Nobody rebuts my point until I have accepted their summary of it.
3. The record never puts words in my mouth. It says that I accepted a summary or conceded a point only if I did, and I concede only the very words that my `CONCEDE` names.
4. Only I can reword my point. Once I'm told `REWORDED`, the record has my new words for it and not the old ones, and every new draft marks it as reworded.
5. Nothing is published unless both of us approved exactly that record, and it never changes afterward.
6. Until then, nobody but the two of us can read our debate or speak in it.
7. Whatever the relay has confirmed is still there after I hang up, or after it crashes.
8. My held place ends only when I'm paired, leave or let the hold run out. Without a hold, I'm never paired with someone who's away, or while I am. I'm never paired twice, or after being told `LEFT`.
9. No other address can spend my allowance of texts, and running out never stops us from ending and publishing our debate.
10. On an 80-column terminal, nothing that my partner types can pass for a line of the relay's, and none of their words is lost. Unasked news never begins on the row where I'm typing. That doesn't cover typing while a reply is arriving.

## Other rules
These are the ones that neither SPEC.md nor README.md gives.

### Pairing
- `YES!` agrees with `YES`. `SKIP` neither agrees nor differs, and a reader needs two other answers to join. One who is left with fewer by new questions keeps their place, and is advised to `LEAVE` and `START` again. An answer to a question that's dropped counts again if it's restored.
- Whoever has waited longest gets their best partner first. A pair's score is its sharpest difference, times the total rarity of the answers that it shares. A tie goes to the longer wait, and then to the earlier question.
- A wait, a vote and a join all count once, from joining the line, whatever `LATER`s, `RESUME`s and restarts follow.
- Rarity counts everyone who has ever joined the line. Rewording a question starts its count again. A debate keeps the question and the counts that it began with.

### Places and codes
- A hold runs out 7 days after the latest `LATER`, to the millisecond, and only the call that typed it is sent `HELD`. Without a hold, a place lasts until its reader's last call ends, or the relay restarts. A reader whose hold runs out during a call isn't told, and their next `LATER` is a new hold on the same place.
- A sheet of answers is only saved by `LATER`. It's erased when its place ends, and is gone from the files within a day.
- A code is for one place in line and the debate that it leads to, and works from several calls at once. That of a place that was left or lost gets `bad_code`.
- A call can't `START` or `RESUME` while it's in line, even with its own code, or until its debate is published or declined. Outside the line, `LATER` and `LEAVE` get `not_now`.

### Debates
- Nobody loses a turn for being slow. A reader whose partner is away is told that they can hang up and `RESUME` later, unless the debate is closed.
- A point can have several rebuttals, and can be conceded after them. A conceded point can't be rebutted, and a concession can't be taken back.
- An `ACCEPT` gets `bad_label` unless it's followed by a number and then a, b or c. A `CONCEDE` gets `bad_number` unless it's followed by a number, or two with a `v` or `V` between them. It gets `old_wording` only if nothing else refuses it, and does so even for an earlier wording with the same words, or one that doesn't exist, such as `1v0`.
- A rewording is taken at any stage, and counts even if the words are the same. A fourth gets `too_many_rewordings` even if the point is conceded. The point keeps its rebuttals and any summary, so an author can't dodge a rebuttal by rewording, and two passes with a rewording between them are still in a row.
- A debate and its codes are erased 90 days after its last turn, and are gone from the files within another day. So are the old words of its reworded points.

### Records
- The record shows the pair's common ground, but none of their other answers, and no names. Clarifications, and summaries that weren't accepted, reach the partner but stay out of it.
- A point that was understood and isn't conceded is shown as disputed, even if nobody rebutted it. One with no accepted summary yet is shown and counted as never understood. If it was waiting for a summary or a verdict at `END`, a line under its words says so.
- A draft is shown and published as it was drawn, even by a later release that would draw it differently.
- The record, and news that has a reader's words and is over 78 columns, are wrapped at 76. The record marks every line of a reader's words with `>`. A word that's too wide for a line is split, even if it's a link, and a run of spaces becomes one, so nothing shows whether a break was a space. Emoji and combining marks count as the most room that a terminal may give them, so their lines can be shorter.

### Allowances
- Texts and `LATER`s are counted apart. Each counts against its sender's address for 24 hours, so an allowance comes back one at a time, and a restart resets it. An IPv6 /48 is one address, as it is for joins.
- `too_many_texts` and `too_many_holds` are given only if nothing else refuses the command, such as `holds_full`, which a renewal never gets. A refusal costs nothing and changes nothing: it uses up no try, the partner isn't told, and the `NEXT` line still says what the debate is waiting for.
- One address can join the line 100 times an hour. A text can have 1,000 bytes, with no control characters, and a debate 100 points.

### Hanging up
- A joined reader's hour is counted for each call, and any byte is input, even partway through a line. Every action that's taken for the partner restarts it, including `APPROVE` and `DECLINE`. A refused command of theirs doesn't, and nor do `AWAY`, `BACK` or the reader's own moves from another call. A caller who hasn't joined, or has left the line, gets their 10 minutes with no warning.
- The `BYE` for a quiet call or a shutdown comes unasked, so it begins with an empty line.
- The relay also hangs up after a wrong code, a first line that isn't a command, or a change that it couldn't save. `RESUME` shows whether that change was kept.
