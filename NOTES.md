# Notes

## Open questions
- **How long should a preview last?** The text creeps every tick and leaves at the rim, so no preview
  can stay true forever, even if nobody writes. Here a preview books a place for its line a few ticks
  ahead, and the line goes exactly there. If the writer is too late, or another line went in first,
  nothing is carved and they get a fresh preview. Memory is bounded, so the same happens if the preview
  may have been forgotten.
- **Should a previewed line be carved even though someone else wrote first?** The spec allows it. Here
  it's held back each time, so on a wall where lines come faster than a player can answer, a line that
  they've previewed never goes in, though one that they haven't does. One client can cause that within
  its pace. The alternative is to carve it and report the words that it really made.
- **Who is an author?** The spec has no accounts, so an author is a name. One person who takes two
  names counts as two authors.
- **Should the wall outlast the server?** The spec doesn't ask, so a restart begins with a blank stone
  and an empty poem, and knows of no earlier preview.
- **May players at one address slow each other?** They share its pace, since a name or a connection
  costs nothing to change. For as long as one player there floods with previews, the others' previews
  are refused, and likewise for writes. A pace for each connection would end that, but a flood could
  then get round it by reconnecting.
- **Are letters beyond ASCII needed?** A line that has any is refused.

## Rules that must always hold
1. My letters keep their order. None is changed, dropped or mixed with another line's, and they leave
   only at the rim.
2. Every harvested word is in the host's list, and really lay on one spoke, read from hub to rim.
3. Every harvested word used letters from at least two authors.
4. No such word is missed, or harvested twice.
5. The words that my preview showed are exactly the words that my line makes, unless someone else
   adds text first. A word is made by the line that gave it its newest letter.
6. Looking, spinning and previewing change nothing for anyone else. The exceptions are the limits below,
   which players share. Even there, previews never use up the pace or the memory that a write needs.

## Other rules
- A name is 1 to 16 letters or digits. Names and lines are put in lower case, and a run of spaces in a
  line becomes one blank. Two blanks go before a line that wasn't previewed.
- A line's preview is also out of date once its own writer has carved another line.
- Previews belong to a name, and outlast its connection until someone else adds text. A bare `write`
  needs a preview on the same connection, with no other line offered since, even one that was refused.
- A name keeps its previews of the last 250 different lines. If one that's pushed out was made since
  anyone else added text, then until someone does, `write` answers any line that isn't kept with a
  fresh preview, and a second `write` carves it.
- The wall keeps 10,000 names, counting those who are here and those who have left previews behind
  since anyone else added text. Past that, a name with previews is dropped as it leaves. Until someone
  else adds text, any name that then joins and isn't known is treated as one whose preview was pushed
  out.
- One address may write 300 lines at once, and then one a second. It may preview as many again.
- When the wall fills 70% of the memory, `preview` is refused. At 75%, a command that would add to it
  ends its connection, and the stone stands still at the next word. The poem can still be read.
- The poem keeps its latest 10,000 stanzas, which keep their numbers.
- A watcher who falls 20,000 lines and words behind is told how many they missed.
