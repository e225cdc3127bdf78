// Whether a command fits into a schedule, given all the time of downloads and of later commands.
import ./mission { CommandId, Mission }
import ./opening { would_do }
import ./schedule { Contact, are_compatible }

// Wherever the command could be sent, one that's listed before it is in the way.
pub spec fn has_no_room(lab: Mission, command: CommandId, contacts: [Contact]) -> Bool {
  every wanted: Contact {
    if would_do(lab, command, wanted) {
      any other in contacts {
        other.purpose is :command(id)
          and Int(id) < Int(command)
          and not are_compatible(lab, other, wanted)
      }
    }
  }
}
