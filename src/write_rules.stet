// What `Wall.write` promises, in terms of the wall `before` and `after` it. None of this is built.
part of wall

// Someone else has added text since the line's warning.
spec fn is_overtaken(before: Wall, verse: Verse) -> Bool {
  before.writers.booking(verse) is some(booked)
    and booked.is_warning
    and stone.has_rival(before.stone.tape, verse.author, booked.made_at)
}

// ## When a line is held back

// It's held back exactly when its place has gone and it wasn't overtaken, or when it has no place
// and one may have been forgotten.
spec fn is_held_back_for_cause(before: Wall, verse: Verse, outcome: Outcome) -> Bool {
  kept = before.writers.booking(verse)
  is_out_of_date =
    kept is some(booked) and not booked.holds(before.stone) and not is_overtaken(before, verse)
  may_be_forgotten = kept is none and before.writers.may_have_forgotten(verse.author, before.stone)
  (outcome is :out_of_date(_)) == is_out_of_date
    and (outcome is :maybe_forgotten(_)) == may_be_forgotten
}

// **Nobody can keep a line out.** If its latest preview came with being held back, then it's never
// out of date because of someone else's text. Only losing that preview can hold it back then.
spec fn is_never_kept_out(before: Wall, verse: Verse, outcome: Outcome) -> Bool {
  seen = before.shown.get(verse) else return true
  if not seen.booking.is_warning { return true }
  if not stone.has_rival(before.stone.tape, verse.author, seen.booking.made_at) { return true }
  outcome is :carved(_)
    or (outcome is :maybe_forgotten(_) and before.writers.booking(verse) is none)
}

// ## Where a carved line goes

// A previewed line goes in just as its preview supposed, after the tape as it was then, unless it
// was overtaken. Any other goes in after two blanks, or none on a resting stone.
spec fn is_in_its_place(before: Wall, after: Wall, verse: Verse) -> Bool {
  tape = before.stone.tape
  if before.writers.booking(verse) is some(booked) and not is_overtaken(before, verse) {
    return preview.goes_in_next(after.stone.tape, tape[..booked.made_at], verse, booked.start())
  }

  blanks = if before.is_resting() { 0 } else { 2 }
  motion.is_carved(after.stone.tape, tape, verse, before.stone.steps + blanks)
}

// **Previews come true.** If this author was ever shown a preview of this line, and nobody else has
// added text since, then it's only carved where it makes just the words of the latest one.
spec fn keeps_to_its_preview(before: Wall, after: Wall, verse: Verse) -> Bool {
  seen = before.shown.get(verse) else return true
  if stone.has_rival(before.stone.tape, verse.author, seen.booking.made_at) { return true }
  start = seen.booking.start()
  after.stone.steps == start + verse.line.size
    and preview.foretells(seen.words, before.stone.tape, after.list.value, verse, start)
}

// **A line goes straight in on a resting stone,** unless an earlier run booked its place.
spec fn goes_straight_in_at_rest(before: Wall, after: Wall, verse: Verse) -> Bool {
  has_older_place = before.writers.booking(verse) is not none
    and not is_overtaken(before, verse)
    and before.shown.get(verse) is none
  if has_older_place or not before.is_resting() { return true }
  after.stone.steps == before.stone.steps + verse.line.size
}

// ## What else comes of carving it

// The line has gone in whole. Its writer is told of its own words that lined up meanwhile, how many
// others did, and whether it was overtaken.
spec fn is_true_report(push: Push, before: Wall, after: Wall, verse: Verse) -> Bool {
  start = after.stone.steps - verse.line.size
  found = after.poem.added[before.poem.word_count..]
  motion.is_carved(after.stone.tape, before.stone.tape, verse, start)
    and push.own_words == found.filter(word => preview.is_made_by(word, verse, start))
    and push.own_words.size + push.older_word_count == found.size
    and push.was_overtaken == is_overtaken(before, verse)
}

// It has the next number, and the place where it went in.
spec fn is_archived_once(before: Wall, after: Wall, verse: Verse) -> Bool {
  count = before.archive.count
  lines = after.archive.added
  lines.size == count + 1
    and lines[..count] == before.archive.added
    and lines[count].verse == verse
    and lines[count].start == after.stone.steps - verse.line.size
}

// ## The fresh preview of a line that's held back

// It's the line's latest, and keeps its place, so the writer can go ahead.
spec fn is_kept_as_a_warning(fresh: Preview, before: Wall, after: Wall, verse: Verse) -> Bool {
  identical(after.shown, before.shown.with_entry(verse, fresh))
    and after.writers.booking(verse) == fresh.booking
    and fresh.booking.holds(after.stone)
    and fresh.booking.is_warning
}
