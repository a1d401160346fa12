part of idle

// Whether a finding about an idle alarm is true, if its field is sent in just these modes, and by
// the same lines as on another satellite.
pub spec fn is_idle_outside(
  packet: Packet,
  other: Satellite,
  sent_in: [Mode],
  finding: Finding,
) -> Bool {
  packet.fields.get(finding.fault.field_at) is some(field)
    and finding.fault.kind is :idle(alarm)
    and finding.mode is some(mode)
    and not sent_in.has(mode)
    and has_limit_for(field, finding.satellite, mode, alarm)
    and (decides_sending(packet, other, finding.fault.field_at, finding.source)
      or finding.source == limit_line(field, finding.satellite, mode, alarm))
}

spec fn cites_limit(
  limit: Setting<Fraction?>,
  satellite: Satellite,
  modes: [Mode],
  sending: Reason,
  finding: Finding,
) -> Bool {
  finding.mode is some(mode)
    and modes.has(mode)
    and limit.is_written_for(satellite, mode)
    and limit.resolve(satellite, mode) is some(stated)
    and stated.content is not none
    and (sending.cites(finding.source) or finding.source == stated.source)
}
