// Carving lines, the words that they make, and how fast they may come.
import tasks
import server/scenarios { close, wait }
import /src/command
import /src/main { with_server }
import ./players { ask, connect, flood, join, join_ann_and_bo }
import ./samples { ox_and_fox, preview_an_ox, sample_words }

// ## Carving

test "a line goes in at the hub, and each tick moves it outward" with scenarios {
  with_server(ox_and_fox, () => {
    join("ann")
    expect ask("ann", "write Moth") == "ok: step 6, carved \"moth\"\n"
    expect ask("ann", "spokes").starts_with("   1  h......  ann\n   2  t......  ann\n")

    wait(1m)
    expect ask("ann", "spokes").starts_with("   1  .......\n   2  h......  ann\n")
    expect ask("ann", "verses") == "  ann: moth\nok: step 7, the lines on the stone, oldest first\n"
  })
}

test "a run of spaces counts as one of a line's 60 characters" with scenarios {
  with_server(sample_words, () => {
    join("ann")
    expect ask("ann", "WRITE O   Moon,{" ".repeat(70)}RISE!")
      == "ok: step 15, carved \"o moon, rise!\"\n"
    expect ask("ann", "mine -3") == "  (1) ann: o moon, rise!\nok: 1 of 1 shown\n"
  })
}

test "anyone may read, but a writer needs a name" with scenarios {
  with_server(ox_and_fox, () => {
    connect("a")
    expect ask("a", "write moth") == "no: `join NAME` first\n"
    expect ask("a", "verses") == "ok: step 0, the lines on the stone, oldest first\n"
  })
}

test "lines that are written at once aren't mixed" with scenarios {
  with_server(ox_and_fox, () => {
    names = ["ann", "bo", "cy"]
    for name in names { join(name) }
    _ = simulate(only: [], () => tasks.map(names, name => ask(name, "write {name} was here")))

    expect ask("ann", "verses").lines().sorted()[..3]
      == ["  ann: ann was here", "  bo: bo was here", "  cy: cy was here"]
  })
}

// ## Harvesting

// The last o goes in 12 steps after the x, which is one turn at the first spoke.
test "a push harvests a word that two authors share" with scenarios {
  with_server(ox_and_fox, () => {
    join_ann_and_bo()
    _ = ask("ann", "write box")
    expect ask("bo", "write hello echo")
      == "  ox       step 17, spoke 1, by bo, ann\nok: step 17, carved \"hello echo\"\n"
  })
}

test "an author can't make a word alone, even by coming back" with scenarios {
  with_server(ox_and_fox, () => {
    join("ann")
    _ = ask("ann", "write box")
    close("ann")
    wait(1s)

    connect("again")
    _ = ask("again", "join Ann")
    expect ask("again", "write hello echo") == "ok: step 17, carved \"hello echo\"\n"
  })
}

test "the poem gathers words from pushes and from ticks, once each" with scenarios {
  with_server(ox_and_fox, () => {
    join_ann_and_bo()
    expect ask("ann", "poem") == "ok: the poem has 0 words in 0 stanzas\n"
    expect ask("ann", "poem 1") == "no: the poem has no such stanza\n"

    _ = ask("ann", "write box")
    _ = ask("bo", "write hello echo")
    expect ask("ann", "poem") == "  (1)\n    ox\nok: the poem has 1 word in 1 stanza\n"

    // This o is 13 steps from the x, so they meet on the second spoke, a tick later.
    _ = ask("ann", "write box")
    _ = ask("bo", "write hello, echo")
    expect ask("ann", "poem").contains("    ox\n")
    wait(1m)
    expect ask("ann", "poem").contains("    ox ox\n")
  })
}

// ## The pace

test "a flood of lines is slowed, even if it reconnects" with scenarios {
  with_server(ox_and_fox, () => {
    join("ann")
    verb = each("write", "preview")
    replies = flood("ann", "{verb} a", 301)
    expect replies.count("ok: ") == 300
    expect replies.ends_with("no: the chisel needs a rest, so wait a second\n")

    join("bo")
    expect ask("bo", "{verb} d").starts_with("no: the chisel")
    wait(1s)
    expect ask("bo", "{verb} d").starts_with("ok: ")
  })
}

test "a neighbor who keeps previewing can't stop a line from being written" with scenarios {
  with_server(ox_and_fox, () => {
    preview_an_ox()
    _ = flood("ann", "preview a", 301)
    expect ask("bo", "write").contains("carved \"oo\"")
  })
}

// The commands come from `help`, so that a new one is tried too.
test "no flood from a neighbor who adds no text changes what a write does" with scenarios {
  with_server(ox_and_fox, () => {
    preview_an_ox()
    verbs = command.help.map(line => line.cut(' ').0).filter(verb => verb != "write")
    _ = flood("ann", "{each(verbs)}{each("", " 1")}", 310)
    expect ask("bo", "write")
      == "  ox       step 19, spoke 2, by bo, ann\nok: step 19, carved \"oo\"\n"
  })
}
