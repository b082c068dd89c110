// spiral --listen HOST:PORT --words FILE [--tick 5s] [--rest N] [--data FOLDER]
//
// A poetry wall on a turning stone. README.md describes the game and its commands.

import cli
import io
import net
import shared_state
import tasks
import server/listener
import ./dictionary { Dictionary }
import ./journal
import ./keeper { Keeper, Shared }
import ./stone { Rest }
import ./talk
import ./wall

// Every line is carved by the one function that's proved to sign it with its writer's name.
claim never uses wall.Wall.write except [talk.Session.write]

// Nothing else takes a preview, which would replace the one that its writer saw.
claim never uses wall.Wall.preview except [talk.Session.preview, wall.Wall.write]

// Previews only give way to make room.
claim never uses wall.Wall.give_way except [keeper.new, keeper.make_room]

// Every change goes through the one function that's proved to save it.
claim never uses shared_state.commit_with except [keeper.Keeper.commit]

data Options {
  listen: net.Address,  // where players connect
  words: cli.File,      // the words to look for, one on each line
  tick: Duration = 5s,  // how often the text creeps outward
  rest: Rest?,          // how many blanks at the hub make the stone rest
  folder: cli.File?,    // where the wall is saved
}

Options is cli.Cli { folder as "--data" }

// A change panics if memory is short. Then the stone stands still, and the poem can still be read.
fn keep_ticking(interval: Duration) {
  claim before keeper.change(_, must_save) { must_save }

  // A shutdown can take seconds, in which ticks would use up the time that previews were given.
  while tasks.sleep(interval) is :woke and not listener.is_stopping() {
    tasks.isolated(() => {
      // Even a change that does nothing would be saved, and a wall may rest for months.
      if keeper.read(wall => wall.is_resting()) { return }
      keeper.change(none, (wall, tx) => wall.tick(edit tx))
    }) catch tasks.StopReport(why) {
      Log.line("a tick was skipped: {why}")
    }
  }
}

fn open_wall(take list: Dictionary, rest: Rest?, folder: cli.File?) -> Keeper {
  given = folder else return keeper.new(wall.new(list, rest), none)
  (log, state) = journal.open(given.path(), list, rest) catch why {
    Log.line("--data {given}: {why}")
    tasks.quit(1)
  }

  keeper.new(state, log)
}

// The exit code is 2 for a bad option, and 1 for any other failure.
fn main() {
  Options { listen: address, words, tick, rest, folder } = cli.read<Options>("spiral")
  if tick <= 0s { fail cli.invalid("spiral", "--tick has to be more than 0s") }

  list = dictionary.parse(io.read(words.path()))
  if list.words.is_empty() {
    fail cli.invalid("spiral", "--words has no word of 2 to 7 letters")
  }

  Log.line("looking for {list.words.size} words")

  with Shared = open_wall(list, rest, folder) {
    has_listened = listener.serve(
      address.host,
      address.port,
      talk.options,
      port => Console.line("listening on {address.line_with_port(port)}"),
      connection => talk.handle_connection(edit connection),
      talk.send_goodbye,
      background: () => keep_ticking(tick),
    )
    if not has_listened { tasks.quit(1) }
  }
}
