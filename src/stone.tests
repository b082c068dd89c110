test "each turn holds more than the last, and the spokes divide it evenly" {
  var first_slot = 0
  for turn in 0..turn_count {
    size = [12, 24, 36, 48, 60, 72, 84][turn]
    expect turn_size(turn) == size
    for spoke in 0..spoke_count {
      expect slot_at(spoke, turn) == first_slot + size * spoke / 12
    }

    first_slot += size
  }

  expect first_slot == slot_count
}

test "a letter passes through every slot, and leaves at the rim" {
  letter = Letter { glyph: 'a', author: "ann" }
  var stone = Stone.new()
  stone.feed(letter)
  for slot in 0..slot_count {
    expect stone.slots[slot] == letter
    expect stone.slots.count(other => other is not none) == 1
    stone.feed(none)
  }

  expect stone.slots.all(slot => slot is none)
}

test "the stone knows whether someone else has added text, even once it has left the rim" {
  var stone = Stone.new()
  expect not stone.has_rival_since("ann", 0)

  for author in ["ann", "bo", "bo"] { stone.feed(Letter { glyph: 'a', author }) }
  for _ in 0..each(0, 400) { stone.feed(none) }
  expect stone.has_rival_since("bo", 0) and not stone.has_rival_since("bo", 1)
  expect stone.has_rival_since("ann", 2) and not stone.has_rival_since("ann", 3)
}

test "a restored stone knows who wrote last, even once their letters have left the rim" {
  var stone = Stone.new()
  for author in ["ann", "bo", "bo"] { stone.feed(Letter { glyph: 'a', author }) }
  for _ in 0..each(0, 333, 334, 336, 1000) { stone.feed(none) }

  restored = restore(stone.saved())
  expect restored.slots == stone.slots and restored.steps == stone.steps
  expect restored.has_rival_since("bo", 0) and not restored.has_rival_since("bo", 1)
  expect restored.has_rival_since("ann", 2) and not restored.has_rival_since("ann", 3)
}

test "a saved stone that no tape could have led to is noticed" {
  var stone = Stone.new()
  for author in ["ann", "bo"] { stone.feed(Letter { glyph: 'a', author }) }
  saved = stone.saved()
  expect not SavedStone { ..saved, steps: each(1, 3) }.is_possible()
  expect not SavedStone { ..saved, newest_author: "ann" }.is_possible()
  expect not SavedStone { ..saved, rival_step: 0 }.is_possible()
  expect not SavedStone { ..saved, slots: [] }.is_possible()
}
