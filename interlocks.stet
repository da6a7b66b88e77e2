// When each command is safe, judging by what the robot has answered so far in one call of the
// driver. These are the claims' own terms, and share nothing with the sequences in moves.stet.
//
// A move can take it that the robot is parked when it begins, since every call that leaves the
// driver able to move has to leave it so.

import ./robot { Command, Holder, Level, Robot }

pub spec fn is_safe(command: Command) -> Bool {
  match command {
    :reach(_, :over, _) => is_blade_back() and is_seal_checked(:blade)
    :reach(_, :under, _) => is_blade_back() and is_each_seal_released(:blade)
    :lift => is_blade_out(:under) and is_each_seal_released(:chuck)
    :lower => not is_blade_back() and has_blade_let_go()
    :retract => is_blade_settled()
    :release(:blade) => is_blade_out(:over) and is_seal_checked(:blade)
    :release(:chuck) => is_blade_out(:under) and is_seal_checked(:chuck)
    :spin(_) | :turn(_) => is_blade_back() and is_holding(:chuck) and is_seal_checked(:chuck)
  }
}

pub spec fn is_parked() -> Bool { is_blade_back() and is_each_seal_released(:chuck) }

// These take nothing for granted, since `start` and `recover` may find the robot in any state.
pub spec fn is_bare(holder: Holder) -> Bool { last Robot.grip(holder) returned :open }

pub spec fn is_cleared() -> Bool {
  is_bare(:blade) and is_bare(:chuck) and last Robot.run(:retract) returned :done
}

spec fn is_blade_back() -> Bool {
  after Robot.run(command) returned _ {
    command is not :reach(_, _, _) or Robot.run(:retract) returned :done
  }
}

// The blade went in at this level, and hasn't come out.
spec fn is_blade_out(level: Level) -> Bool {
  not after Robot.run(command) returned _ {
    not (command is :reach(_, at, _) and at == level) or Robot.run(:retract) called
  }
}

// A wafer that was lifted has sealed or been put back, and one that was released has been lowered
// and has left the blade.
spec fn is_blade_settled() -> Bool {
  after Robot.run(command) returned _ {
    match command {
      :lift => is_holding(:blade) or Robot.run(:lower) returned :done
      :release(:blade) => not after Robot.run(next) returned _ {
        next is not :lower or not Robot.grip(:blade) returned :open
      }
      else => true
    }
  }
}

// The latest grip sealed, and hasn't been released.
spec fn is_holding(holder: Holder) -> Bool {
  last Robot.grip(holder) returned :held
    and after Robot.run(command) returned _ {
      command != :release(holder) or Robot.grip(holder) called
    }
}

// Vacuum has held through every command so far.
spec fn is_seal_checked(holder: Holder) -> Bool {
  last Robot.check_vacuum(holder) returned :held
    and after Robot.run(_) returned _ { Robot.check_vacuum(holder) returned :held }
}

spec fn is_each_seal_released(holder: Holder) -> Bool {
  after Robot.grip(gripped) returned answer {
    gripped != holder or answer is :open or Robot.run(:release(holder)) returned :done
  }
}

// The blade may have held a wafer since before the call, so this also needs a release, or a grip
// that didn't seal.
spec fn has_blade_let_go() -> Bool {
  is_each_seal_released(:blade)
    and (Robot.run(:release(:blade)) returned :done or Robot.grip(:blade) returned :open)
}
