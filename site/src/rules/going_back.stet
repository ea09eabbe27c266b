// A browser may open an earlier release at any time, and that saves only the fields that it knows.
// So this release keeps a spare copy of the class, and takes in what was done there.
import ./classroom { Classroom, Seen, source_of }
import ./pupil { Pupil }

// The class as it stands. `first` is the first release's copy, and `new_name` is random.
pub fn caught_up(
  take saved: Classroom,
  spare: Classroom?,
  first: Classroom?,
  new_name: Str,
) -> Classroom {
  // Whatever an earlier release has saved, no child and no solved problem that this one had is
  // lost.
  claim result.keeps_the_children_of(
    if not saved.is_whole and spare is some(kept) { kept } else { saved }
  )

  var room = if not saved.is_whole and spare is some(kept) {
    after_visit(kept, saved, new_name)
  } else {
    saved
  }

  take_in_first(edit room, first else Classroom {})
  room.is_whole = true
  room
}

// An earlier release was left `room`, and has saved it as `visit`.
fn after_visit(take room: Classroom, visit: Classroom, new_name: Str) -> Classroom {
  claim result.keeps_the_children_of(old room)

  // One from before files drops the device's name, along with each child's history.
  if room.device is none { room.device = visit.device }
  has_history = room.device == visit.device
  signer = if has_history { visit.device } else { none }

  // Only the last release keeps a note, and that drops nothing of a child's.
  has_all = has_history and visit.explained is not none
  if has_all { room.explained = visit.explained }
  room.layout = visit.layout
  room.direction = visit.direction
  if signer is not none { room.empty_files = visit.empty_files }

  var newcomers = List<(Int, Pupil)>()
  for id, found in visit.pupils {
    if edit room.pupils.get(id) is some(pupil) and pupil.name == found.name {
      // This only happens if it couldn't read the class, and began again from an older one.
      if found.solved < pupil.solved or found.self_corrections < pupil.self_corrections { continue }
      if has_all {
        pupil = found
      } else {
        pupil.take_in_visit(found, signer.map(name => source_of(name, id)))
      }
    } else if not visit.sample_ids.has(id) {
      newcomers.push((id, found))
    }
  }

  seat_newcomers(edit room, newcomers, new_name)
  room.next_id = max(room.next_id, visit.next_id)
  room
}

// Each keeps her id, unless she's here already, as when she was removed there and joined again.
fn seat_newcomers(edit room: Classroom, newcomers: [(Int, Pupil)], new_name: Str) {
  claim room.keeps_the_children_of(old room)

  namesakes = room.namesakes(newcomers.map(((_, pupil)) => pupil.name))
  for index, (id, pupil) in newcomers {
    invariant room.keeps_the_children_of(old room)

    if namesakes[index] is some(here) {
      room.sign(new_name)
      var signed = pupil
      signed.sign(source_of(room.device else new_name, id))
      room.pupils[here].merge(signed, index)
    } else {
      room.next_id = max(room.next_id, id)
      _ = room.seat(pupil)
    }
  }
}

// The first release has a class of its own, which this one never adds to. So whatever it has gained
// since it was last seen is new. When it's first seen, its work has already been carried over.
fn take_in_first(edit room: Classroom, first: Classroom) {
  claim room.keeps_the_children_of(old room)

  seen = Map.of(first.pupils.keys(), id => {
    pupil = first.pupils[id]
    (id, Seen { solved: pupil.solved, problem: pupil.work.problem })
  })

  before = replace(edit room.seen_in_first, some(seen)) else return
  if before == seen { return }
  ids = first.pupils.keys().filter(id => not first.sample_ids.has(id))
  namesakes = room.namesakes(ids.map(id => first.pupils[id].name))
  for index, id in ids {
    (pupil, was) = (first.pupils[id], before.get(id))
    gained = max(0, pupil.solved - (was?.solved else 0))
    if namesakes[index] is some(here) {
      room.pupils[here].add_solved(gained, was?.problem)
    } else if was is none or gained > 0 {
      _ = room.seat(pupil)
    }
  }
}

// The ids that these children have in the first release's class, which gives out its own.
pub fn ids_in_first(room: Classroom, first: Classroom, ids: [Int]) -> List<Int> {
  names = ids.filter_map(id => room.pupils.get(id)?.name)
  first.pupils.keys().filter(id => names.has(first.pupils[id].name))
}
