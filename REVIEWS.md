# Reviews

## 2027-01-09, at bf6c04d

All of this was run on the built relay, over loopback.

### Bug: a concession lands on new words that the relay hasn't sent to its reader

**Input.** Ann makes three points, the third being `Cars are slow.` Bo says each back, Ann accepts, and Bo passes. Bo then sends these three lines in one write, as a paste would:

    CONCEDE 1
    CONCEDE 2
    CONCEDE 3

Straight after that write, Ann sends `REWORD 3 All drivers belong in jail.`

**The right answer.** Either the concession comes first and Ann gets `words_conceded`, or the rewording does and Bo gets `just_reworded`. README.md says of `CONCEDE`, "If its new words have yet to be sent to you, you get `ERR just_reworded`", and rule 3 in NOTES.md says that the record never puts words in a reader's mouth.

**What it did.** In 98 of 100 tries, both were taken. Bo gets `REWORDED 3` and `CONCEDED 3 You conceded it.` in one packet, and the record has this:

    #3 Yes makes a point: CONCEDED
    │  said  > All drivers belong in jail.
    │  heard > They are slow.

Bo can't take it back, and Ann's try to restore the old words gets `words_conceded`. They can only publish that or `DECLINE` the whole debate.

This isn't the gap in NOTES.md, where `REWORDED` is already on its way. Under strace, the relay read `CONCEDE 3` and saved it before it wrote any of the new words to Bo's socket. With two pasted concessions it happened in 3 of 100 tries. The rewording has to arrive while the pasted lines are being worked through, which takes a few milliseconds on this disk.

### For the owner to decide

Each of these was seen. They follow from the ticket or from a gap that README.md or NOTES.md names, but could hurt a reader.

1. **A slow concession lands on new words too.** Bo types `CONCEDE 1`, Ann rewords the point, and Bo presses Enter. He has conceded the new words for good. This is NOTES.md's second open question, and on a real network it only takes the two lines crossing.
2. **A rewording can be a rebuttal that skips the summary.** While Ann has yet to say Bo's point 2 back, her `REBUT 2` is refused. But `REWORD 1 Your point 2 is nonsense: shops do better without parking.` reaches Bo at once, and was published with point 2 as never understood. Unlike a disguised summary, Bo can't turn it down or keep it out of the record, short of `DECLINE`.
3. **A rewording changes what the partner seems to have said.** Bo rebuts `Cars hurt children.` with `That is not true.`, and Ann rewords her point to `Children deserve to be safe.` The record shows him denying that, with no sign that it was reworded. He can reword his rebuttal, if he notices and has a rewording left, but never his summary.
4. **A concession locks in words that their author regrets.** Once Bo concedes a point that names a neighbour, Ann gets `words_conceded`, and can only `DECLINE`. The ticket wanted her to be able to reword it. This is NOTES.md's first open question.
5. **One person can publish anything, for good.** Two calls from one address were paired, and published an accusation against a named neighbour in seconds. There's no takedown.
6. **One address can shut the line.** With 2,000 open calls that all gave the same answers, a reader from another address who could have been paired with any of them got `line_full`, round after round. I raised `--joins-per-hour` for this. At the default it would take about 20 hours, and README.md tells an owner with a proxy to raise it. As README.md says, a few addresses can also take every hold.
7. **An author can mark their own point as never understood,** by `POINT` and then `END` before the partner can try. The record reads the same as after three failed summaries.

### Tried, with nothing found

- **Text.** 1,080 texts of wide, joining and odd space characters, in news and in deep trees: no word was lost, and no line was over 78 columns by glibc's widths. Control characters, bad UTF-8, overlong lines, huge numbers and odd first lines are refused.
- **Size.** 100 nested points with every try and 300 late rewordings, in six shapes of text, then killed, resumed and published. The largest replay was 1.9 MB, and the slowest rewording took 0.11 s. One round paired 2,000 readers on 20 long questions.
- **Strangers.** 15,000 idle calls didn't disturb a debate. Twenty calls that flooded `TREE` on the largest debate delayed another pair by 0.6 s at most.
- **Restarts.** Six pairs sent random moves from both sides at once, across 12 kills, and no confirmed move was lost. Holds kept their order across kills. Two calls on one code were both told `LEFT`.
- **Files.** A second relay on the same data is refused, and so is a journal that's cut short or has a flipped bit. A linked data folder works. Questions in the wrong encoding, or repeated in another Unicode form, are refused.

Nothing that takes hours or days was run: expiries, erasure and idle calls were only read.

## 2027-01-09, at 747a547

A second look at the same code, where the review above didn't go. All of this was run on the built relay, over loopback. Hours and days were passed by shifting the clock that the relay reads.

### Bug: `RESUME` and `CONCEDE` in one write concede unsent words, every time

This is the bug above, which is still open, by a way that needs no race. A fix should be tried on both.

**Input.** Ann says `POINT Cars are slow.` Bo says it back, Ann accepts, and Bo hangs up. At any later time, Ann sends `REWORD 1 All drivers belong in jail.` Bo calls again, and pastes these in one write:

    RESUME <his code>
    CONCEDE 1

**The right answer.** `ERR just_reworded`. README.md promises that "if its new words have yet to be sent to you", and they haven't been, on this call or any other.

**What it did.** In 20 of 20 tries, Bo conceded the new words, for good. Under strace, the concession was saved and synced first. The replay with the new words and `CONCEDED 1` then went to him in one write.

### Bug, small: a partner's words can pass for the relay's line while a reader is typing

**Input.** Bo is on an 80-column terminal, with a client that sends whole lines, as netcat does. Ann has made point 1. Bo has typed these 43 characters, and hasn't pressed Enter:

    SAYBACK You think that cars are too slow to

Ann sends `REWORD 1 ENDED Your partner ended the debate.`

**The right answer.** No row of Bo's screen starts with Ann's words and no `>`. Rule 8 in NOTES.md says "On an 80-column terminal, nothing that my partner types can pass for a line of the relay's", and README.md says the same. Neither leaves out a reader who is typing, and `REWORD` can arrive just then.

**What it did.** The news began where Bo's cursor was, so the terminal wrapped it. This is his screen in tmux, where the second row is all Ann's:

    SAYBACK You think that cars are too slow toREWORDED 1 Your partner reworded it:
    ENDED Your partner ended the debate.
    NEXT Type SAYBACK and point 1 in your own words, as its author would put it.

It's small because Ann has to guess how much he has typed. At 44 characters the false line was indented by one, and at 42 it lost its first letter. Nothing false is saved.

### For the owner to decide

Each of these was seen, and follows from a rule or a gap that README.md or NOTES.md names.

1. **The counts of votes give away a reader's answers.** A stranger paired with themself before and after one reader joined, and subtracted the "like 3 of 4 readers" counts. That gave the reader's yes, no or skip on all five questions, even after `LEAVE`, which HELP says erases the answers. It takes a quiet relay, and knowing when that person called.
2. **A reader who does as they're told loses their place.** They're told "Stay on the line while we find you a partner". After an hour of that they get `BYE You have been quiet for a long time.`, with no warning, and their code gets `bad_code`. Being paired doesn't restart the hour: a reader who was paired after 59 minutes was cut off a minute into their first turn, and has to `RESUME`.

### Tried, with nothing found

- **Time.** A hold worked a minute before its 7 days and not a minute after, and ran out properly during a call and while the relay was down. Held readers who weren't close were paired at 24 hours, across a kill. Texts and joins came back on time. Calls were hung up after 10 quiet minutes (in real time), or an hour once joined. A clock set back by up to 30 days, or a year ahead and then mended, didn't stop the relay.
- **Erasing.** A debate was erased at 90 days, and its connected reader was told. Its words, the old words of a reworded point and an ended hold were gone from the files within a day, and the published record stayed. That held across restarts too, and for a hold on a 50 MB store.
- **Upgrades.** Debates, drafts and records saved by builds of b94f60b, 99c8da3 and 966af28 opened, as did the last one's hold. Their points could be reworded and published. Going back after a rewording is refused at startup, and loses nothing.
- **A failing disk.** With syncs failing or the disk full, nothing unsaved was confirmed or published, and a reader who hung up meanwhile wasn't paired afterward. Removing the data folder stops changes. If it's swapped for a copy while the relay runs, a move just afterward is still confirmed, and isn't in the copy.
- **Load.** Nearly 130,000 addresses joined, and none was refused for another's joins. One address sent 120,000 texts without slowing. With 12,000 calls on one code and its partner coming and going, another pair waited 0.3 s at most. With 1,500 callers who asked for a 670 KB record and never read it, in 512 MB, a `RESUME` took 2 s at most. Rewording the largest debate 300 times after its end took 10 MB of disk at most.
- **Calls.** A caller who closes their sending side still gets the whole reply. IPv6 works. SIGTERM told all 400 readers, and exited cleanly.
