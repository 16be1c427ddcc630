// The saved rooms, which all connections share. A job is just the rooms that have its name.
import error
import tasks
import uuid { Uuid }
import server/rules
import server/saved_state
import server/store
import ./names { Name }
import ./saving { RoomChange }
import ./shopping { Choice, Finish }
import ./swaps { Swap }
import ./worksheet { SavedRoom }

pub const max_rooms_in_a_job = 40
pub const max_rooms = 2_000

// A job's name, and then a room's.
pub type Address = (Name, Name)

// A connection's right to a room. Each `save` or `open` makes a new token, so an older view of the
// room never has the current one, even if the room was forgotten and its name used again.
pub type Hold { pub readonly address: Address, token: Uuid }

// `tx.new_id` would write to the disk.
pub fn new_token() -> Uuid { uuid.v4(Random.bytes(16)) }

pub type Jobs {
  rooms: store.Table<Address, Frozen<SavedRoom>> = store.Table(),
  // No connection outlives the server, so nor do these, and a full disk doesn't stop an `open`.
  tokens: store.Table<Address, Uuid, store.Unsaved> = store.Table(),
}

pub Jobs is store.Tables

pub Jobs is saved_state.Stored {
  fn rules(_before: Jobs, _after: Jobs, edit _tx: saved_state.Tx) {}
}

pub const database = saved_state.Database<Jobs>.new()

pub type JobError =
  | no_such_job
  | no_such_room
  | no_such_product
  | room_name_taken
  | product_name_taken(room: Name)
  | gone
  | job_is_full
  | server_is_full

pub data StorageError { may_have_been_saved: Bool }

// The task was canceled, as it is by a shutdown, so the line gets no answer.
pub data Interrupted {}

// ## Reading

spec fn Jobs.honours(self, hold: Hold) -> Bool { @tokens.row(hold.address) == hold.token }

pub fn Jobs.check_hold(self, hold: Hold) {
  claim succeeds == @honours(hold)

  if @tokens.get(hold.address) != hold.token { fail JobError.gone }
}

pub fn Jobs.held_room(self, hold: Hold) -> Frozen<SavedRoom> {
  claim succeeds == @honours(hold)
  claim if succeeds { @rooms.row(hold.address) == result }

  @check_hold(hold)
  @rooms.get(hold.address) else panic("only a saved room has a token")
}

// Each job's name and how many rooms it has, in ASCII order.
pub fn Jobs.list(self) -> List<(Name, Size)> {
  @rooms.all().keys().chunks_by(address => address.0).map(job => (job[0].0, job.size))
}

// These are in ASCII order.
pub fn Jobs.rooms_of(self, job: Name) -> List<(Name, Frozen<SavedRoom>)> {
  claim if succeeds {
    every (name, room) in result { @rooms.row((job, name)) == room }
  }

  claim every name: Name {
    if @rooms.row((job, name)) is some(room) { succeeds and result.has((name, room)) }
  }

  @check_has_job(job)
  @rooms.all().under(job).to_list().map(((address, room)) => (address.1, room))
}

fn Jobs.check_has_job(self, job: Name) {
  if @rooms.count_under(job) == 0 { fail JobError.no_such_job }
}

fn Jobs.room(self, address: Address) -> Frozen<SavedRoom> {
  @check_has_job(address.0)
  @rooms.get(address) else fail JobError.no_such_room
}

// ## Changing

// Runs `apply` with no other change under way, and returns once its edits are safely on disk.
pub fn change<T: Copy + Owned>(apply: saved_state.Edit<Jobs, T, JobError>) -> T {
  database.change(rules.no_caller(), apply) catch error.Error(failure) {
    if tasks.is_canceled() { fail Interrupted {} }
    Log.line("couldn't save a change: {failure}")
    fail StorageError { may_have_been_saved: not failure.had_no_effect() }
  }
}

// Every other room is as it was, and has the same holder.
spec fn Jobs.differs_only_at(self, before: Jobs, address: Address) -> Bool {
  @rooms.differs_only_at(before.rooms, address) and @tokens.differs_only_at(before.tokens, address)
}

pub fn Jobs.add(edit self, address: Address, room: Frozen<SavedRoom>, token: Uuid) -> Hold {
  // It's refused only for a name that's taken or a limit, and never replaces a room.
  claim succeeds
    == ((old self).rooms.row(address) is none
      and (old self).rooms.count_under(address.0) < 40
      and (old self).rooms.size() < 2_000)
  claim if succeeds {
    @rooms.row(address) == room and result.address == address and @honours(result)
  }

  claim @differs_only_at(old self, address)

  if @rooms.has(address) { fail JobError.room_name_taken }
  if @rooms.count_under(address.0) >= max_rooms_in_a_job { fail JobError.job_is_full }
  if @rooms.size() >= max_rooms { fail JobError.server_is_full }
  @rooms.insert(address, room)
  @tokens.put(address, token)
  Hold { address, token }
}

pub fn Jobs.take_over(edit self, address: Address, token: Uuid) -> (Hold, Frozen<SavedRoom>) {
  // The new holder starts from the room as it's saved, and no hold with another token is left.
  claim if succeeds {
    @rooms.row(address) == result.1 and result.0.address == address
  }

  claim if succeeds {
    every hold: Hold {
      if hold.address == address { @honours(hold) == (hold.token == token) }
    }
  }

  claim if succeeds { @honours(result.0) }
  claim identical(@rooms, old @rooms) and @differs_only_at(old self, address)

  room = @room(address)
  @tokens.put(address, token)
  (Hold { address, token }, room)
}

pub fn Jobs.update(edit self, hold: Hold, room: Frozen<SavedRoom>, made: RoomChange) {
  // Only the room's holder can change it.
  claim succeeds == (old self).honours(hold)
  claim if fails { identical(self, old self) }
  claim identical(@tokens, old @tokens) and @differs_only_at(old self, hold.address)

  // The holder's change is stored, and however old their view is, it undoes no swap.
  claim if succeeds {
    (old self).rooms.row(hold.address) is some(was)
      and @rooms.row(hold.address) is some(now)
      and now.survey == room.survey
      and now.is_checked == room.is_checked
      and every finish: Finish {
        now.chosen.get(finish)
          == if made == :finish(finish) { room.chosen.get(finish) } else { was.chosen.get(finish) }
      }
  }

  @rooms.put(hold.address, saving.merged(@held_room(hold), room, made))
}

pub fn Jobs.forget(edit self, address: Address) {
  // Nobody is left with a hold that could bring the room back.
  claim if succeeds { @rooms.row(address) is none and @tokens.row(address) is none }
  claim @differs_only_at(old self, address)

  _ = @room(address)
  @rooms.remove(address)
  @tokens.remove(address)
}

spec fn Jobs.differs_only_by(self, before: Jobs, job: Name, wanted: Swap) -> Bool {
  every address: Address {
    if address.0 == job and before.rooms.row(address) is some(was) {
      @rooms.row(address) is some(now) and wanted.spares_the_rest(was, now)
    } else {
      @rooms.row(address) == before.rooms.row(address)
    }
  }
}

spec fn Jobs.choice_in(self, address: Address, finish: Finish) -> Choice? {
  room = try @rooms.row(address)
  room.chosen.get(finish)
}

// Two rooms' products that had different names have the same one only if they're the same product.
spec fn Jobs.merges_no_products(self, before: Jobs, job: Name) -> Bool {
  every finish: Finish {
    every a: Name {
      every b: Name {
        if @choice_in((job, a), finish) is some(first)
            and @choice_in((job, b), finish) is some(second)
            and first.name == second.name
            and before.choice_in((job, a), finish)?.name
              != before.choice_in((job, b), finish)?.name {
          shopping.is_same_product(first, second)
        }
      }
    }
  }
}

spec fn Jobs.blocks(self, job: Name, wanted: Swap) -> Bool {
  any name: Name {
    @rooms.row((job, name)) is some(room) and wanted.should_clash_with(room)
  }
}

// Returns the rooms that had the product, in ASCII order.
pub fn Jobs.swap(edit self, job: Name, wanted: Swap) -> List<Name> {
  // It reaches every room of the job that has the product. It's refused only if there's none, or if
  // a different product has the new name.
  claim every name: Name {
    if (old self).rooms.row((job, name)) is some(was) and wanted.should_apply_to(was) {
      succeeds == not (old self).blocks(job, wanted)
        and if succeeds {
          result.has(name) and @rooms.row((job, name)) is some(now) and wanted.has_reached(was, now)
        }
    }
  }

  claim if fails { identical(self, old self) }

  // It changes nothing else, in any job, and takes no room over.
  claim @differs_only_by(old self, job, wanted) and identical(@tokens, old @tokens)

  // A later swap can still tell apart whatever this one could.
  claim @merges_no_products(old self, job)

  rooms = @rooms_of(job)
  if not rooms.any(((_, room)) => wanted.applies_to(room)) { fail JobError.no_such_product }
  if rooms.first_where(((_, room)) => wanted.clashes_with(room)) is some((name, _)) {
    fail JobError.product_name_taken(name)
  }

  var swapped = List<Name>()
  for done, (name, room) in rooms {
    invariant @differs_only_by(old self, job, wanted) and identical(@tokens, old @tokens)
    invariant every (earlier, was) in rooms[..done] {
      if wanted.should_apply_to(was) {
        swapped.has(earlier)
          and @rooms.row((job, earlier)) is some(now)
          and wanted.has_reached(was, now)
      }
    }

    changed = wanted.rewrite(room) else continue
    @rooms.put((job, name), Frozen.of(changed))
    swapped.push(name)
  }

  swapped
}
