import ./stone { slot_count }

fn stone_of(glyph_in: fn(Int) -> u8) -> Stone {
  var stone = Stone.new()
  for slot in reverse 0..slot_count { stone.feed(Letter { glyph: glyph_in(slot), author: "ann" }) }

  stone
}

test "however it's spun, no letter or label hides another" {
  picture = draw(stone_of(_ => 'x'), each(0..spoke_count)).join("\n")
  expect picture.count("X") == 12 * 7
  expect picture.count("x") == 336 - 12 * 7
  expect picture.bytes.count(byte => byte.is_digit()) == 15
  expect picture.lines().all(row => row.size <= 78)
}

test "the top spoke reads straight up from the hub" {
  top = each(0..spoke_count)
  stone = stone_of(slot => u8('a' + slot % 23))
  column = draw(stone, top).filter_map(row => row.get(center_column)).reversed()
  above_hub = column[(column.find('@') else panic("no hub"))..].filter(byte => byte.is_letter())
  expect above_hub == List.filled_by(turn_count, turn => u8('A' + slot_at(top, turn) % 23))
}
