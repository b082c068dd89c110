# Notes

## Rules that must always hold
1. My letters keep their order. None is changed, dropped or mixed with another line's, and they leave
   only at the rim.
2. Every harvested word is in the host's list, really lay on one spoke, read from hub to rim, and used
   letters from at least two authors. No such word is missed, or harvested twice.
3. The words of my line's latest preview are exactly the words that it makes, unless someone else adds
   text first. If it's carved where that preview said and ticks alone follow, under the same `--rest`, it
   makes just those that weren't said to wait. A word is made by the line that gave it its newest letter.
4. Looking, spinning and previewing change nothing for anyone else, apart from using up the limits that
   players share. Even then, no amount of previews or held-back lines from others can keep me from
   joining, or from having my line carved by its second `write`, if that's in time. But if I disconnect
   between the two writes, I may lose my warning if 10,000 other names come and go meanwhile, or 100 when
   the wall is short of room.
5. While I have a warning for my line, other people's lines can't hold it back again, unless I ask to
   preview it again.
6. Once my line has left the rim, `mine` lists exactly the words that it made, while the wall keeps the
   line and those words.
7. No tick moves a resting stone, however long the wall is left. Without `--rest`, it never rests.
8. With `--data`, play goes on after a restart or a crash as if everyone had just reconnected, and all of
   these rules hold across it. No line, word, step or preview that any player was shown is taken back, and
   no line or word is repeated. A line whose `write` got no reply is there whole or not at all. No answer
   changes, apart from what a new `--rest` does from then on, and which previews give way to the limits.
   A clean stop never loses anything that a kill would have kept.

## Other rules

### Names and lines
- A name is 1 to 16 letters or digits. An author is a name, so one person who takes two names counts as
  two authors.
- Only ASCII is taken. A line that has anything else is refused.
- Names and lines are put in lower case. A run of spaces in a line becomes one blank, and counts as one of
  its 60 characters.
- The N of `lines` and `mine` may be 0 or negative. It's read before the name is checked, so `mine x`
  is refused for its number even without a name.
- A bare `write` needs a preview on the same connection, with no other line offered since, even one
  that was refused.
- A `preview` that's refused leaves the line's warning as it was.

### Saving and stopping
- With `--data`, everyone who was here leaves at a restart, at the step where the wall stopped. Those
  without previews go first, so that the limit on names costs as few previews as it can.
- SIGTERM or SIGINT stops the ticks at once. Commands that have fully arrived are still answered.
- `lost+found` and names that begin with a dot don't count as other files in the `--data` folder.
- A tick that finds the stone resting writes nothing to disk.
- A command whose save fails gets no reply.

### Limits
- A name keeps its previews of the last 250 different lines. If one that's pushed out was made since
  anyone else added text, then until someone does, `write` answers any line that isn't kept with a
  fresh preview, and a second `write` carves it.
- The wall keeps 10,000 names, counting those who are here and those who have left previews behind
  since anyone else added text. Past that, a name with previews is dropped as it leaves, unless it has a
  warning. If over 10,000 are then away, the next `write` drops those who have been away the longest.
- Once a name has been dropped, and until someone else adds text, any name that joins and isn't known is
  treated as one whose preview was pushed out.
- A wall that's short of room forgets previews, 25 names at a time, until it fills no more than half of
  the memory or no more may go. They count as pushed out. A restart may bring some of them back.
- When the wall fills 70% of the memory, `preview` is refused. If it fills 75% even after previews have
  given way, a command that would add to it ends its connection, and the stone stands still at the next
  word. The poem can still be read.
- One address may write 300 lines at once, and then one a second. It may preview as many again. Players
  at one address share that pace, so one who floods can use up the others' writes, or their previews.
- The poem keeps its latest 10,000 stanzas, which keep their numbers.
- A watcher who falls 20,000 lines and words behind is told how many they missed.
