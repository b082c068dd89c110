// The one way to the wall that all connections share. A change runs on a draft, so if it fails or
// panics, the wall stays as it was and the other connections carry on.
//
// With a journal, a change is committed and saved in one call, during which no other task runs. So
// whatever a player is shown is already on disk.
import shared_state { Draft, Request, Response, SharedState, Tx }
import tasks
import ./journal { Journal }
import ./verse { Author }
import ./wall { Wall }
import ./writers { Crowded, Occasion, Shortage }

// Coming and going has no pace, so it shares a save with the next change, or with this many names.
const max_unsaved_names = 100

pub type Keeper { state: SharedState<Wall>, journal: Journal? }

pub shared port Shared = Keeper { handle, commit }

pub fn new(take loaded: Wall, take saved_in: Journal?) -> Keeper {
  // A wall that was saved with more memory may be too full even for a change that makes room.
  var state = loaded
  writers.make_room(edit state, :start)
  Keeper { state: shared_state.new(state, Wall.visit_tables), journal: saved_in }
}

fn Keeper.handle(edit self, request: Request) -> Response<Wall> { @state.handle(request) }

// Returns false if the draft is out of date, and has to be made again.
fn Keeper.commit(edit self, take draft: Draft<Wall>, names: [Author], must_save: Bool) -> Bool {
  // **Nothing unsaved is shown.** Other tasks only run again once the change has been saved.
  claim if result and must_save and old @journal is not none { Journal.save returned _ }

  if shared_state.commit_with(edit @state, draft, () => true) is none { return false }

  edit log = @journal else return true
  for name in names { log.note_name(name) }
  if must_save or log.unsaved_names.size >= max_unsaved_names {
    log.save(shared_state.current(@state)) catch e {
      Log.line("stopping, since the wall can't be saved: {e.detail()}")
      tasks.quit(1)
    }
  }

  true
}

pub fn read<R: Owned, E>(f: pure fn(Wall) -> R fails E) -> R fails E {
  shared_state.read_with(request => Shared.handle(request), f)
}

// `author` is whose previews it may change. Pass false for `must_save` only if they come or go,
// which a crash can't take back, since everyone leaves then anyway.
pub fn change<R: Owned, E>(
  author: Author?,
  must_save: Bool = true,
  occasion: Occasion = :other_change,
  f: pure fn(edit Wall, edit Tx) -> R fails E,
) -> R fails E {
  claim if succeeds {
    last apply(changed, must_save) returned _ and (author is none or changed.first() == author)
  }

  make_room(occasion)
  apply(if author is some(name) { [name] } else { [] }, must_save, f)
}

fn apply<R: Owned, E>(
  names: [Author],
  must_save: Bool,
  f: pure fn(edit Wall, edit Tx) -> R fails E,
) -> R fails E {
  claim before Shared.commit(_, changed, passed_on) { changed == names and passed_on == must_save }

  outcome = shared_state.change_with(
    request => Shared.handle(request),
    (draft, answer) => if Shared.commit(draft, names, must_save) { some(answer) } else { none },
    f,
  )

  free_removed_rows()
  outcome
}

type Abandoned {}

// The rows that a commit removes are only freed as the next draft is made, and a preview may need
// their room before then. This draft fails, since one that returns would panic if memory is short.
fn free_removed_rows() {
  shared_state.change_with(
    request => Shared.handle(request),
    (_, _) => some(()),
    (_, _) => { fail Abandoned {} },
  ) catch _ {}
}

// Makes room by changes of its own. A restart may bring some previews back, which does no harm.
fn make_room(occasion: Occasion) {
  var shared_wall = SharedWall {}
  writers.make_room(edit shared_wall, occasion)
}

type SharedWall {}

SharedWall is Crowded {
  fn next_to_give_way(self, shortage: Shortage) -> List<Author> {
    read(wall => wall.next_to_give_way(shortage))
  }

  fn give_way(edit self, names: [Author]) {
    apply(names, must_save: false, (wall, _) => wall.give_way(names))
  }
}
