// The problems that the teacher gives a child. Each is waiting, then in front of her, and then
// done. Those that are *left* are all that aren't done, so they include the one in front of her.
import json { Json }
import ./builder { Target }

pub const problems_in_an_assignment = 3

// An assignment as the desk shows it. It's worked out, and never saved.
pub data Assignment { target: Target, left: Size }

// The problems that haven't been put in front of her yet, which is what's saved.
pub data Waiting { target: Target, count: Size }

pub Waiting is Json { count as "left" }
