# Notes

## Open questions
- Must a line be carved by its second `write` if its writer disconnects in between? It is, unless so many
  other names come and go meanwhile that the warning has to give way: 10,000, or 100 on a wall that's short
  of memory. With limited memory, no wall could keep every such warning.

## Rules that must always hold
1. My letters keep their order. None is changed, dropped or mixed with another line's, and they leave
   only at the rim.
2. Every harvested word is in the host's list, and really lay on one spoke, read from hub to rim.
3. Every harvested word used letters from at least two authors.
4. No such word is missed, or harvested twice.
5. The words of my line's latest preview are exactly the words that it makes, unless someone else
   adds text first. A word is made by the line that gave it its newest letter.
6. Looking, spinning and previewing change nothing for anyone else. The exceptions are the limits below,
   which players share. Even there, no amount of previews or held-back lines from others can keep me from
   joining, or from having my line carved by its second `write`, if that's in time.
7. Once my line has been held back, other people's lines can't hold it back again, unless I ask to
   preview it again.
8. With `--data`, no restart or crash takes back a line, word, step or preview that any player was
   shown, or repeats a line or word. A line whose `write` got no reply is there whole or not at all.
9. With `--data`, a restart changes no answer, apart from what a new `--rest` does from then on, and which
   previews give way to the limits. Play goes on as if everyone had just reconnected, and all of these rules
   hold across it.
10. Once my line has left the rim, `mine` lists exactly the words that it made, while the wall keeps the
    line and those words.
11. No tick moves a resting stone, however long the wall is left.
12. Without `--rest`, the stone never rests, and every answer is as it was before there was such an option.
13. If my line is carved where its preview said and ticks alone follow, under the same `--rest`, it makes
    exactly the listed words that weren't said to wait.
14. A clean stop never loses anything that a kill would have kept.

## Other rules
- An author is a name. One person who takes two names counts as two authors.
- Only ASCII is taken. A line that has anything else is refused.
- Without `--data`, a restart begins with a blank stone and an empty poem, and knows of no earlier line
  or preview.
- With `--data`, everyone who was here leaves at a restart, at the step where the wall stopped. Those
  without previews go first, so that the limit on names costs as few previews as it can.
- SIGTERM or SIGINT stops the ticks at once. Commands that have fully arrived are still answered.
- `lost+found` and names that begin with a dot don't count as other files in the `--data` folder.
- `--rest` isn't saved. A tick that finds the stone resting writes nothing to disk.
- If a save fails, the server says why and exits with code 1. The command gets no reply.
- The N of `lines` and `mine` may be 0 or negative. It's read before the name is checked, so `mine x`
  is refused for its number even without a name.
- A name is 1 to 16 letters or digits. Names and lines are put in lower case, and a run of spaces in a
  line becomes one blank. Two blanks go before a line that wasn't previewed, or none on a resting stone.
- A preview books the place that 12 ticks would bring the stone to, and the line goes exactly there. If
  the stone will be resting by then, that's where it rests, and the preview lasts as long as the rest does.
- A preview keeps its place when `--rest` changes, even if its line then gets more blanks or less time. What
  it said of time and of waiting words was for the rest that it was made under.
- If the writer is too late, or any line went in first, even their own, `write` holds the line back and
  gives a fresh preview.
- That fresh preview is the line's warning, whatever it was held back for. If someone else has added
  text since, the next `write` of that line by that name carves it like one that wasn't previewed, however
  many ticks have passed, and its reply ends `, but someone else wrote first`. If nobody else has, the
  fresh preview counts like any other, and one that replaces it is a warning too.
- Each line has its own warning, which lasts as long as the wall keeps that preview. A `preview` of the
  line starts over, unless it's refused. A line whose preview is no longer kept never gets that ending.
- Previews belong to a name, and outlast its connection, unless someone else adds text while it's away.
  A bare `write` needs a preview on the same connection, with no other line offered since, even one
  that was refused.
- A name keeps its previews of the last 250 different lines. If one that's pushed out was made since
  anyone else added text, then until someone does, `write` answers any line that isn't kept with a
  fresh preview, and a second `write` carves it.
- The wall keeps 10,000 names, counting those who are here and those who have left previews behind
  since anyone else added text. Past that, a name with previews is dropped as it leaves, unless it has a
  warning. If over 10,000 are then away, the next `write` drops those who have been away the longest.
- Once a name has been dropped, and until someone else adds text, any name that joins and isn't known is
  treated as one whose preview was pushed out.
- One address may write 300 lines at once, and then one a second. It may preview as many again. Players
  at one address share that pace, so one who floods can use up the others' writes, or their previews.
- A wall that's short of room forgets previews, 25 names at a time, until it fills no more than half of
  the memory or no more may go. They count as pushed out. A restart may bring some of them back.
- When the wall fills 70% of the memory, `preview` is refused. If it fills 75% even after previews have
  given way, a command that would add to it ends its connection, and the stone stands still at the next
  word. The poem can still be read.
- The poem keeps its latest 10,000 stanzas, which keep their numbers.
- A watcher who falls 20,000 lines and words behind is told how many they missed.
