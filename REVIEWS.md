# Reviews

## 2027-01-06, at 2300943

### Bug: hoarded previews can lock everyone out, even after a restart
**Input.** Start with `STET_MEMORY=32M`, the sample list and `--rest 6`, with or without `--data`. Each
name below connects from a loopback address of its own, so it stays within the pace.

1. ann joins, writes `the moon is a slow wheel over the water`, and quits.
2. n0, n1 and so on each join, send the 251 commands `preview 0` to `preview 250`, and quit. Stop at the
   reply `no: the wall has no room for a preview, …`, which comes at about n1024.
3. From n0 again, each joins, sends `write LINE` for 250 lines of 60 characters (0 to 249, padded with
   zeros), and quits. Each line is held back with a fresh preview, and none is carved. Stop when the
   server hangs up, at about n245.
4. With nobody connected, bo sends `join bo`, and then `write and the rain read it aloud to the stones`.

**Right answer.** bo is welcomed, and the line is carved at step 85. Rule 6 in NOTES.md says that previews
never use up the memory that a write needs, and this wall has just one line and an empty poem.

**What it did.** `join` ends the connection with no reply, so nobody can write. It did the same for every
newcomer in the two minutes that I waited, though `lines` still worked. With `--data`, two restarts changed
nothing, and a restart with more memory let a writer in. In a run where ann stayed joined throughout, her
next line was carved and ended the lock-out.

It also happens with the 256 MB that README.md advises (run without `--data`): step 2 ends at n8545 and
step 3 at n1865, after 17 minutes. So it takes a hostile player with many addresses. One address would
need about a month in which nobody writes.

**A second input** stops a writer who has already joined, at 32M. ann writes a line and stays. 10,001 names
each send `preview x` and quit. They come back in turn to preview 249 long lines, until there's no room.
Then 38 new names each `write` 250 long lines, which are all held back, and stay connected. ann's next
`write` ends her connection with no reply, and so does a newcomer's `join`, until those 38 leave.

### For the owner to decide
README.md or NOTES.md allows each of these. I saw them all on the built server.

- **Should a preview say which words need a later line?** With `--rest 6`, the preview of
  `a heron stands in the shallows` in the ticket's case 2 says "it would make 7 words". The stone rests
  after 4, and the other 3 never come unless someone writes again. SPEC.md says that a preview matches what
  happens. The reply also says "within 12 ticks" when no wait could make its writer late.
- **Should a changed `--rest` cost a preview its time?** bo previews on a stone resting at step 45, and is
  promised 12 ticks. After a restart with `--rest 7`, one tick passes, and his line is held back.
- **The open question in NOTES.md** is as it says. A line that was previewed before `--rest 6` was added
  gets six more blanks on the resting stone, and is carved at step 93, not 87.
- **A backup that's cut short can lose many lines.** With its log cut in half, a wall of 20 lines started
  with 12, and logged only that 534 bytes were removed. Cut at the end of a record, it started with 13 and
  said nothing. The ticket accepts this limit.

### Tried, with nothing wrong
- 24 random games against a separate model, each over 14 runs with kills and a changing `--rest`. Every
  preview, write, page of `lines` and page of the poem agreed, over 130,000 words.
- Eight writers at once with 1 ms ticks, through 25 kills. None of 2,301 confirmed lines was lost, repeated
  or reordered.
- 14,000 longest lines and a full poem, which read the same after a restart of 0.1 s. A restart with
  memory 70% full of previews let a newcomer write.
- Each file removed, emptied, cut, zeroed or given a flipped bit. The folder moved, removed or replaced
  while in use, reached through a link, or shared by two servers.
- Odd values for each option, the largest numbers, lines at and past their limits, control bytes, a line
  that looks like a reply, a command cut off by a disconnect, and 500 quick reconnections.

## 2027-01-06, a second review, at 3c02ee0
The code is as it was for the review above, so its bug is still open. I looked where that review didn't.

### Small bug: near the limit on names, a clean stop loses a preview that a kill keeps
**Input.** Start with the sample list, `--data` and `--rest 6`. Each name connects from a loopback address
of its own.

1. ann writes `the moon is a slow wheel over the water`, and quits.
2. n0 to n9899 each join, send `preview x`, and quit. Kill the server, and start it again.
3. bo joins, previews `and the rain read it aloud to the stones`, and stays.
4. r0 to r199 then join and stay, with no previews.
5. Stop the server with SIGTERM or SIGINT, as for a backup, and start it again.
6. bo joins and writes his line in full. Then a newcomer, cy, writes `a heron stands in the shallows`.

**Right answer.** The lines are carved at steps 85 and 117, as they are if step 5 uses SIGKILL. NOTES.md says
that at a restart, those without previews leave first. That leaves 9,901 names, so none has to be dropped,
and rule 8 says that no restart takes back a preview.

**What it did.** Both lines were held back with `no: a preview of that line may have been forgotten, …`, in
six tries of six. If the 200 join before bo, his preview is kept. No line is lost or carved in the wrong
place, and it takes over 10,000 names, so few walls will meet it.

### For the owner to decide
- **Should a name be anyone's once its writer has left?** bo wrote a line and quit. A stranger at another
  address joined as bo and wrote `not by bo`. bo couldn't join until the stranger left, and his `mine` then
  listed both lines as his. README.md says that there are no passwords, and an earlier ticket settled that
  an author is a name, but that was before lines were kept for months.

### Tried, with nothing wrong
All of these had 256M, unless they say otherwise.

- **Age.** In one run of 225,000 lines and 6.4 million words, memory stayed at about 40 MB, the folder was
  never seen above 27 MB, and the pages that I compared read the same after a restart. Memory didn't grow
  over 1.5 million ticks. The count of lines was right through 150 short runs, ended by each of the three
  signals in turn.
- **Watchers.** 500 heard the same news from eight racing writers, with the poem's words in order, and then
  the goodbye. One who stopped reading was told of missed news. Others had half a command typed, sent an
  overlong line, or closed their sending side.
- **Readers who never read.** 1,900 flooded `look`, and 600 asked for very large pages of `lines` on a full
  poem. Others could still write, and every name was free afterward. So were the names with previews that
  quit while memory was full, at 32M.
- **A full poem and hoarded previews together,** at 64M, with names coming and going through six restarts.
- **Saves that really fail,** under seven limits on file size. Each time the server exited with code 1, and
  the wall then opened with as many lines as had been confirmed.
- **Word lists** of up to two million words, through two links, from /dev/stdin, in UTF-16 and with only CRs.
  The last two are refused. Nested, empty and odd names for the folder.
- **The rest.** A full stone at each spin, the edge of the pace, commands piped in at once, and HTTP posts
  with commands in their body, with paths of up to 1.5 MB. Those commands weren't run.
