// Adds what was done in an earlier release to the spare copy of the class.
import ../classroom { Classroom, Seen, source_of }
import ../pupil { Pupil }
import ./release { Release }

// The class as it stands. `first` is the first release's copy, and `new_name` is random.
pub fn caught_up(
  take saved: Classroom,
  spare: Classroom?,
  first: Classroom?,
  new_name: Str,
) -> Classroom {
  // Whatever an earlier release has saved, no child and no solved problem that today's page had is
  // lost.
  claim result.keeps_the_children_of(
    if not saved.is_whole and spare is some(kept) { kept } else { saved }
  )

  var room = if not saved.is_whole and spare is some(kept) {
    after_visit(kept, saved, new_name)
  } else {
    saved
  }

  catch_up_with_first(edit room, first else Classroom {})
  room.is_whole = true
  room
}

// Today's page left the class as `left`, and earlier releases have saved it as `found`. No release
// writes its name, so this goes by what's still there. It gives the oldest that could have kept it.
fn oldest_visitor(left: Classroom, found: Classroom) -> Release {
  // Once the device's name has been dropped, a later release may have given it another.
  if left.device is not none and found.device != left.device { return :safe_storage }
  if found.explained is not none { return :put_back }
  if found.device is not none { :files } else { :safe_storage }
}

// An earlier release was left `room`, and has saved it as `visit`.
fn after_visit(take room: Classroom, visit: Classroom, new_name: Str) -> Classroom {
  claim result.keeps_the_children_of(old room)

  visitor = oldest_visitor(room, visit)
  if room.device is none { room.device = visit.device }
  room.layout = visit.layout
  room.direction = visit.direction
  if visitor.has(:files) { room.empty_files = visit.empty_files }
  if visitor.has(:put_back) { room.explained = visit.explained }

  var newcomers = List<(Int, Pupil)>()
  for id, found in visit.pupils {
    if edit room.pupils.get(id) is some(pupil) and pupil.name == found.name {
      // This only happens if it couldn't read the class, and began again from an older one.
      if found.solved < pupil.solved or found.self_corrections < pupil.self_corrections { continue }

      // From :put_back on, nothing of a child's is dropped.
      if visitor.has(:put_back) {
        pupil = found
      } else {
        pupil.catch_up_with_visit(found, visitor, source_of(visit.device else new_name, id))
      }
    } else if not visit.sample_ids.has(id) {
      newcomers.push((id, found))
    }
  }

  seat_newcomers(edit room, newcomers, new_name)
  room.next_id = max(room.next_id, visit.next_id)
  room
}

// Each keeps her id, unless she's here already, as when she was removed there and joined again.
fn seat_newcomers(edit room: Classroom, newcomers: [(Int, Pupil)], new_name: Str) {
  claim room.keeps_the_children_of(old room)

  namesakes = room.namesakes(newcomers.map(((_, pupil)) => pupil.name))
  for index, (id, pupil) in newcomers {
    invariant room.keeps_the_children_of(old room)

    if namesakes[index] is some(here) {
      room.sign(new_name)
      var signed = pupil
      signed.sign(source_of(room.device else new_name, id))
      room.pupils[here].merge(signed, index)
    } else {
      room.next_id = max(room.next_id, id)
      _ = room.seat(pupil)
    }
  }
}

// The first release has a class of its own, which today's page never adds to. So whatever it has
// gained since it was last seen is new. When it's first seen, its work has already been carried
// over.
fn catch_up_with_first(edit room: Classroom, first: Classroom) {
  claim room.keeps_the_children_of(old room)

  seen = Map.of(first.pupils.keys(), id => {
    pupil = first.pupils[id]
    (id, Seen { solved: pupil.solved, problem: pupil.work.problem })
  })

  before = replace(edit room.seen_in_first, some(seen)) else return
  if before == seen { return }
  ids = first.pupils.keys().filter(id => not first.sample_ids.has(id))
  namesakes = room.namesakes(ids.map(id => first.pupils[id].name))
  for index, id in ids {
    (pupil, was) = (first.pupils[id], before.get(id))
    gained = max(0, pupil.solved - (was?.solved else 0))
    if namesakes[index] is some(here) {
      room.pupils[here].catch_up_with_first(gained, was?.problem)
    } else if was is none or gained > 0 {
      _ = room.seat(pupil)
    }
  }
}

// The ids that these children have in the first release's class, which gives out its own.
pub fn ids_in_first(room: Classroom, first: Classroom, ids: [Int]) -> List<Int> {
  names = ids.filter_map(id => room.pupils.get(id)?.name)
  first.pupils.keys().filter(id => names.has(first.pupils[id].name))
}
