// The class as a file, to carry to another device.
import json { Json }
import ./classroom { Classroom }
import ./difficulty { Difficulty }
import ./draft { Direction }
import ./layout { Layout }
import ./marking { mark }
import ./pupil { Pupil }
import ./skill { Skill, clean_problems_to_recover }
import ./work { Slip, Work }

const app_name = "long-division-step-coach"

// How much of a file `begins_as_a_class` needs.
pub const heading_size = 100

// Half of what a Tally's share holds. No child gets near it, but a count that was edited to the
// very end would stop her device from ever signing again.
const largest_count = 1 << 31

pub data ClassFile {
  app: Text,
  id: Text,
  layout: Layout,
  direction: Direction,
  pupils: List<Pupil>,
}

pub ClassFile is Json { is_saved = true }

pub type BadFile = not_a_class | cut_short | breaks_a_rule

// `new_id` is random. The class has to be kept as this leaves it, or its work could count twice.
pub fn save(edit room: Classroom, new_id: Str) -> ClassFile {
  // The file has every real child as she's here, and no other.
  claim every id, pupil in room.pupils { room.sample_ids.has(id) or result.pupils.has(pupil) }
  claim every filed in result.pupils {
    any id, pupil in room.pupils { pupil == filed and not room.sample_ids.has(id) }
  }

  room.sign(new_id)
  var pupils = List<Pupil>()
  for id, pupil in room.pupils {
    if not room.sample_ids.has(id) { pupils.push(pupil) }
  }

  if pupils.is_empty() { room.empty_files.push(new_id) }
  ClassFile { app: app_name, id: new_id, layout: room.layout, direction: room.direction, pupils }
}

pub fn begins_as_a_class(bytes: [u8]) -> Bool {
  bytes[..min(bytes.size, heading_size)].contains("\"{app_name}\"")
}

// Decoding checks the types' claims, so a finished step that's wrong, or a problem without its
// difficulty, gets no further.
pub fn read_file(bytes: [u8]) -> ClassFile {
  if not begins_as_a_class(bytes) { fail BadFile.not_a_class }
  _ = json.parse(bytes) catch _ { fail BadFile.cut_short }
  file = json.decode<ClassFile>(bytes) catch _ { fail BadFile.breaks_a_rule }
  if not file.pupils.all(keeps_the_rules) { fail BadFile.breaks_a_rule }
  file
}

// What the types leave unchecked.
fn keeps_the_rules(pupil: Pupil) -> Bool {
  pupil.is_signed()
    and not pupil.name.is_blank()
    and can_go_on_counting(pupil)
    and pupil.has_a_fair_assignment()
    and pupil.history.ledger.is_within(pupil.history.assignments.known, pupil.history.solved)
    and is_true_work(pupil.work)
    and Difficulty.all.all(difficulty => is_true_skill(pupil.skill(difficulty), difficulty))
}

fn can_go_on_counting(pupil: Pupil) -> Bool {
  history = pupil.history
  tallies = [
    history.solved,
    history.self_corrections,
    history.path,
    history.levels.known,
    history.assignments.known,
  ]
  tallies.all(tally => tally.total() <= largest_count)
    and Difficulty.all.all(difficulty => has_room_to_count(pupil.skill(difficulty)))
}

fn has_room_to_count(skill: Skill) -> Bool {
  skill.slips.total() <= largest_count
    and skill.why_cleared().latest.all((_, explanation) => explanation.number <= largest_count)
}

fn is_true_work(work: Work) -> Bool {
  work.lines.all(line => line.digit == 0 or not line.is_lone_zero)
    and work.slips.all(slip => is_slip_in(work, slip))
    and (work.flagged is not some(last)
      or (is_slip_in(work, last) and last.index == work.lines.size))
}

fn is_slip_in(work: Work, slip: Slip) -> Bool {
  slip.problem == work.problem and slip.index <= work.lines.size and is_true_slip(slip)
}

fn is_true_skill(skill: Skill, difficulty: Difficulty) -> Bool {
  if not skill.has_true_tallies() { return false }
  slip = skill.latest_slip else return skill.slips.is_empty()
  slip.difficulty == difficulty
    and is_true_slip(slip)
    and skill.clean_problems_needed <= clean_problems_to_recover
}

// A release before :tries blamed some wrong digits where a 0 belongs on her guess or her product.
fn is_true_slip(slip: Slip) -> Bool {
  :slip(blamed) = mark(slip.problem, slip.index, slip.attempt) else return false
  blamed == slip.difficulty or (blamed == :zero and slip.difficulty is :trial_guess | :product)
}
