// The state that all connections share, and the rules by which it changes.
part write_rules

import shared_state { Tx, Visitor }
import tasks
import ./archive { Archive, Carving }
import ./dictionary { Dictionary }
import ./harvest { Word, harvests_join, is_harvest }
import ./motion
import ./news { News }
import ./poem { Poem }
import ./preview { Preview }
import ./stone { Letter, Rest, Stone }
import ./verse { Author, Verse }
import ./writers { Crowded, Shortage, Writers }

pub const news_added = tasks.Notify.new()

pub type Wall {
  list: Frozen<Dictionary>,  // frozen, so that a change doesn't copy it
  rest: Rest?,
  pub readonly stone: Stone = Stone.new(),
  pub readonly poem: Poem = Poem.new(),
  pub readonly news: News = News.new(),
  pub readonly archive: Archive = Archive.new(),
  pub readonly writers: Writers = Writers.new(),

  // The step, the size of the poem and the previews that this run of the server began with.
  resumed_at: ProofOnly<Size> = proof_only(0),
  resumed_words: ProofOnly<Size> = proof_only(0),
  resumed_writers: ProofOnly<Writers> = proof_only(Writers.new()),

  // The latest preview in this run of each line by each author, unless they've carved it since. It
  // has no limit.
  shown: ProofOnly<SpecMap<Verse, Preview>> = proof_only(SpecMap<Verse, Preview>()),
}
  claim @resumed_at <= @stone.steps and @resumed_words <= @poem.added.size

  // **The poem** has been given every word that has lined up since, once and in order, and nothing
  // else.
  claim is_harvest(@new_words(), @stone.tape, @list.value, @resumed_at, @stone.steps)

  // The news has told of the same words.
  claim news.words_in(@news.added) == @new_words()

  // Each preview was true of the place that it booked, and the wall still answers for it.
  claim every verse: Verse {
    if @shown.get(verse) is some(seen) {
      @writers.answers_for(verse, seen.booking, @stone.tape)
        and preview.foretells(
          seen.words,
          @stone.tape[..seen.booking.made_at],
          @list.value,
          verse,
          seen.booking.start(),
        )
    } else {
      @writers.booking(verse) is none or @writers.booking(verse) == @resumed_writers.booking(verse)
    }
  }

  // The stone never rests short of a place that was booked in this run.
  claim every verse: Verse {
    if @shown.get(verse) is some(seen) {
      seen.booking.is_in_reach(@stone.tape[..seen.booking.made_at], @rest)
    }
  }

  claim (@writers.dropped_at else 0) <= @stone.steps
  claim every method except [preview, write] { identical(@shown, old @shown) }

  // Neither a tick nor a newcomer costs anyone a preview.
  claim every method except [preview, write, leave, give_way] {
    every verse: Verse { @writers.booking(verse) == (old @writers).booking(verse) }
  }

  // Only a tick or a line moves the text.
  claim every method except [tick, write] { @stone.steps == old @stone.steps }

  claim every method except [write] { @archive.added == old @archive.added }

  // Nothing rewrites what has been fed in, or changes the list or when the stone rests.
  claim every method {
    old @stone.steps <= @stone.steps
      and @stone.tape[..old @stone.steps] == old @stone.tape
      and identical(@list, old @list)
      and @rest == old @rest
      and identical(@resumed_at, old @resumed_at)
      and identical(@resumed_words, old @resumed_words)
      and identical(@resumed_writers, old @resumed_writers)
  }

spec fn Wall.new_words(self) -> [Word] { @poem.added[@resumed_words..] }

pub fn Wall.visit_tables(edit self, edit visitor: Visitor) {
  @poem.visit_tables(edit visitor)
  @news.visit_tables(edit visitor)
  @archive.visit_tables(edit visitor)
  @writers.visit_tables(edit visitor)
}

pub fn new(take list: Dictionary, rest: Rest? = none) -> Wall {
  Wall { list: Frozen.of(list), rest }
}

// Goes on from the parts of a wall that was saved. The news begins afresh.
pub fn resume(
  take list: Dictionary,
  take stone: Stone,
  take gathered: Poem,
  take carved: Archive,
  take known: Writers,
  rest: Rest? = none,
) -> Wall {
  require (known.dropped_at else 0) <= stone.steps

  Wall {
    list: Frozen.of(list),
    rest,
    resumed_at: proof_only(stone.steps),
    resumed_words: proof_only(gathered.word_count),
    resumed_writers: proof_only(known),
    stone: stone,
    poem: gathered,
    archive: carved,
    writers: known,
  }
}

pub fn Wall.join(edit self, author: Author) {
  // A name is refused exactly when someone here has it.
  claim fails == (old @writers).is_here(author) and @writers.is_here(author)

  @writers.join(author)
}

pub fn Wall.leave(edit self, author: Author) {
  claim every verse: Verse {
    if verse.author != author { @writers.booking(verse) == (old @writers).booking(verse) }
  }

  @writers.leave(author, @stone)
}

pub Wall is Crowded {
  fn next_to_give_way(self, shortage: Shortage) -> List<Author> {
    @writers.next_to_give_way(shortage)
  }

  fn give_way(edit self, names: [Author]) {
    // **Others' hoards can't cost me a preview or a warning,** while I'm here and hoard none.
    claim @writers.spares_the_modest(old @writers)
    claim identical(self, Wall { ..old self, writers: @writers })

    for name in names { @writers.give_way(name, @stone) }
  }
}

fn gather(edit gathered: Poem, edit told: News, words: [Word]) {
  claim gathered.added == old gathered.added + words
  claim news.words_in(told.added) == news.words_in(old told.added) + words

  for word in words {
    gathered.add(word)
    told.add(:found(word))
  }
}

pub fn Wall.is_resting(self) -> Bool {
  claim result == stone.rests_at(@stone.tape, @stone.steps, @rest)

  @stone.is_resting(@rest)
}

pub fn Wall.tick(edit self, edit tx: Tx) {
  // **No tick moves a resting stone,** or changes anything else. So it's still resting at the next.
  claim if (old self).is_resting() {
    identical(self, old self)
  } else {
    @stone.tape == old @stone.tape + [none]
  }

  if @is_resting() { return }
  words = motion.creep(edit @stone, @list.value, @stone.steps + 1)
  proof harvests_join(
    (old self).new_words(),
    words,
    old @stone.tape,
    @stone.tape,
    @list.value,
    @resumed_at,
  )
  gather(edit @poem, edit @news, words)
  if not words.is_empty() { tx.wake_all(news_added) }
}

pub fn Wall.preview(edit self, verse: Verse, is_warning: Bool = false) -> Preview {
  // It's the forecast for the stone as it is, and its place is kept.
  claim result == preview.forecast(@stone, @list.value, @rest, verse, is_warning)
  claim result.booking.made_at == @stone.steps and @writers.booking(verse) == result.booking
  claim result.booking.is_warning == is_warning
  claim identical(@shown, (old @shown).with_entry(verse, result))

  // **A preview changes nothing for anyone else.**
  claim identical(self, Wall { ..old self, writers: @writers, shown: @shown })
  claim @writers.spares_others(old @writers, verse.author)

  seen = preview.forecast(@stone, @list.value, @rest, verse, is_warning)
  @writers.book(verse, seen.booking)
  @shown = proof_only(@shown.with_entry(verse, seen))
  seen
}

// What lined up during a line's push. The older words were on their way, and it only hurried them.
pub data Push {
  own_words: List<Word>,
  older_word_count: Size,
  was_overtaken: Bool,  // Someone else wrote after the line's warning, so it lost that place.
}

// If carving a line could make its preview false, it gets a fresh preview instead, as a warning.
// Once someone else has added text after that, it's carved anyway.
pub type Outcome = carved(Push) | out_of_date(Preview) | maybe_forgotten(Preview)

// write_rules.stet spells out the claims.
pub fn Wall.write(edit self, edit tx: Tx, verse: Verse) -> Outcome {
  // When it's held back.
  claim is_held_back_for_cause(old self, verse, result)
  claim is_never_kept_out(old self, verse, result)

  // Where a carved line goes.
  claim if result is :carved(_) { is_in_its_place(old self, self, verse) }
  claim if result is :carved(_) { keeps_to_its_preview(old self, self, verse) }
  claim if result is :carved(_) { goes_straight_in_at_rest(old self, self, verse) }

  // What else comes of carving it. It takes no other line's preview from anyone who is here.
  claim if result is :carved(push) { is_true_report(push, old self, self, verse) }
  claim if result is :carved(_) { is_archived_once(old self, self, verse) }
  claim if result is :carved(_) {
    @writers.keeps_those_here(old @writers, changed: verse)
      and identical(@shown, (old @shown).without(verse))
  }

  // A line that's held back gets a preview like any other, as its warning. Nothing else changes.
  claim if result is :out_of_date(fresh) | :maybe_forgotten(fresh) {
    Wall.preview returned fresh
      and is_kept_as_a_warning(fresh, old self, self, verse)
      and identical(self, Wall { ..old self, writers: @writers, shown: @shown })
      and @writers.spares_others(old @writers, verse.author)
  }

  was_overtaken = @writers.is_overtaken(verse, @stone)
  var start: Size = if @is_resting() { @stone.steps } else { @stone.steps + stone.line_gap }
  if @writers.booking(verse) is some(booked) {
    if booked.holds(@stone) {
      proof preview.rests_at_its_place(booked, @stone, @rest)
      start = booked.start()
    } else if not was_overtaken {
      return :out_of_date(@preview(verse, is_warning: true))
    }
  } else if @writers.may_have_forgotten(verse.author, @stone) {
    return :maybe_forgotten(@preview(verse, is_warning: true))
  }

  words = motion.carve(edit @stone, @list.value, verse, start)
  @shown = proof_only(@shown.without(verse))
  @writers.unbook(verse)
  @writers.release_absent(@stone)
  @archive.add(verse, start)
  @news.add(:carved(verse))
  proof harvests_join(
    (old self).new_words(),
    words,
    old @stone.tape,
    @stone.tape,
    @list.value,
    @resumed_at,
  )
  gather(edit @poem, edit @news, words)
  tx.wake_all(news_added)

  prove @poem.added[old @poem.word_count..] == words and start == @stone.steps - verse.line.size
  own_words = words.filter(word => preview.is_made_by(word, verse, start))
  :carved(Push { older_word_count: words.size - own_words.size, own_words, was_overtaken })
}

// The words that a line has made so far, and that the poem still keeps.
pub fn Wall.words_of(self, carving: Carving) -> List<Word> {
  spec verse = carving.verse
  spec start = carving.start
  claim result
    == @poem.added[@poem.first_kept()..].filter(word => preview.is_made_by(word, verse, start))

  // **Reading back.** Once a line of this run has left the rim, a word that it made is only missing
  // if the poem has forgotten it.
  claim if @resumed_at <= start and start + verse.line.size + 336 <= @stone.steps {
    every word: Word {
      if preview.is_made_by(word, verse, start)
          and harvest.is_harvestable(word, @stone.tape, @list.value) {
        result.has(word) or @poem.added[..@poem.first_kept()].has(word)
      }
    }
  }

  @poem.made_by(carving.verse, carving.start)
}
