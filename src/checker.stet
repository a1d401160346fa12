// Runs every check on every satellite.
import ./fleet { Fleet }
import ./report { Report }
import ./values { Senders }

pub fn check(fleet: Fleet) -> Report {
  var report = Report.new()
  senders = Senders { satellites: fleet.all_satellites(), modes: fleet.all_modes() }
  for at, packet in fleet.packets {
    for position, field in packet.fields { values.check(field, at, position, senders, edit report) }
  }

  report
}
