// A command that isn't sent, and what has to be true of the reason that's given.
import ./mission { CommandId, Mission }
import ./schedule { can_all_be_sent }

pub type Reason =
  | no_pass  // no pass in its window has a link for long enough, on an antenna that can send
  | crowded_out(List<CommandId>)  // it can't fit together with these, which are listed before it
  | undecided  // the searches neither found room nor ruled it out

pub data Miss { command: CommandId, reason: Reason }

// No schedule at all could send the command, or send it together with the ones that it names.
pub spec fn Miss.has_true_reason(self, lab: Mission) -> Bool {
  match @reason {
    :no_pass => not can_all_be_sent(lab, [@command])
    :crowded_out(others) => not can_all_be_sent(lab, [@command] + others)
    :undecided => true
  }
}

pub spec fn Miss.is_justified(self, lab: Mission) -> Bool {
  Int(@command) < lab.commands.size and @has_true_reason(lab)
}

// It only gives way to commands that are listed before it, and that aren't missed themselves.
pub spec fn Miss.is_outranked(self, missed: [Miss]) -> Bool {
  :crowded_out(others) = @reason else return true
  every other in others {
    Int(other) < Int(@command) and every miss in missed { miss.command != other }
  }
}
