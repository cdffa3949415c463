# Reviews

## 2027-01-09, at bf6c04d

All of this was run on the built relay, over loopback.

### Bug: a concession lands on new words that the relay hasn't sent to its reader

**Input.** Ann makes three points, the third being `Cars are slow.` Bo says each back, Ann accepts, and Bo passes. Bo then sends these three lines in one write, as a paste would:

    CONCEDE 1
    CONCEDE 2
    CONCEDE 3

Straight after that write, Ann sends `REWORD 3 All drivers belong in jail.`

**The right answer.** Either the concession comes first and Ann gets `words_conceded`, or the rewording does and Bo gets `just_reworded`. README.md says of `CONCEDE`, "If its new words have yet to be sent to you, you get `ERR just_reworded`", and rule 3 in NOTES.md says that the record never puts words in a reader's mouth.

**What it did.** In 98 of 100 tries, both were taken. Bo gets `REWORDED 3` and `CONCEDED 3 You conceded it.` in one packet, and the record has this:

    #3 Yes makes a point: CONCEDED
    │  said  > All drivers belong in jail.
    │  heard > They are slow.

Bo can't take it back, and Ann's try to restore the old words gets `words_conceded`. They can only publish that or `DECLINE` the whole debate.

This isn't the gap in NOTES.md, where `REWORDED` is already on its way. Under strace, the relay read `CONCEDE 3` and saved it before it wrote any of the new words to Bo's socket. With two pasted concessions it happened in 3 of 100 tries. The rewording has to arrive while the pasted lines are being worked through, which takes a few milliseconds on this disk.

### For the owner to decide

Each of these was seen. They follow from the ticket or from a gap that README.md or NOTES.md names, but could hurt a reader.

1. **A slow concession lands on new words too.** Bo types `CONCEDE 1`, Ann rewords the point, and Bo presses Enter. He has conceded the new words for good. This is NOTES.md's second open question, and on a real network it only takes the two lines crossing.
2. **A rewording can be a rebuttal that skips the summary.** While Ann has yet to say Bo's point 2 back, her `REBUT 2` is refused. But `REWORD 1 Your point 2 is nonsense: shops do better without parking.` reaches Bo at once, and was published with point 2 as never understood. Unlike a disguised summary, Bo can't turn it down or keep it out of the record, short of `DECLINE`.
3. **A rewording changes what the partner seems to have said.** Bo rebuts `Cars hurt children.` with `That is not true.`, and Ann rewords her point to `Children deserve to be safe.` The record shows him denying that, with no sign that it was reworded. He can reword his rebuttal, if he notices and has a rewording left, but never his summary.
4. **A concession locks in words that their author regrets.** Once Bo concedes a point that names a neighbour, Ann gets `words_conceded`, and can only `DECLINE`. The ticket wanted her to be able to reword it. This is NOTES.md's first open question.
5. **One person can publish anything, for good.** Two calls from one address were paired, and published an accusation against a named neighbour in seconds. There's no takedown.
6. **One address can shut the line.** With 2,000 open calls that all gave the same answers, a reader from another address who could have been paired with any of them got `line_full`, round after round. I raised `--joins-per-hour` for this. At the default it would take about 20 hours, and README.md tells an owner with a proxy to raise it. As README.md says, a few addresses can also take every hold.
7. **An author can mark their own point as never understood,** by `POINT` and then `END` before the partner can try. The record reads the same as after three failed summaries.

### Tried, with nothing found

- **Text.** 1,080 texts of wide, joining and odd space characters, in news and in deep trees: no word was lost, and no line was over 78 columns by glibc's widths. Control characters, bad UTF-8, overlong lines, huge numbers and odd first lines are refused.
- **Size.** 100 nested points with every try and 300 late rewordings, in six shapes of text, then killed, resumed and published. The largest replay was 1.9 MB, and the slowest rewording took 0.11 s. One round paired 2,000 readers on 20 long questions.
- **Strangers.** 15,000 idle calls didn't disturb a debate. Twenty calls that flooded `TREE` on the largest debate delayed another pair by 0.6 s at most.
- **Restarts.** Six pairs sent random moves from both sides at once, across 12 kills, and no confirmed move was lost. Holds kept their order across kills. Two calls on one code were both told `LEFT`.
- **Files.** A second relay on the same data is refused, and so is a journal that's cut short or has a flipped bit. A linked data folder works. Questions in the wrong encoding, or repeated in another Unicode form, are refused.

Nothing that takes hours or days was run: expiries, erasure and idle calls were only read.
