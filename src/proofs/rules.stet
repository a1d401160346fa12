part of rules

proof fn sends_alike(one: Packet, other: Packet, satellite: Satellite, field_at: Int) {
  require match_but_for_accepting(one, other, satellite)
  claim every situation: Situation {
    is_sent(one, satellite, field_at, situation) == is_sent(other, satellite, field_at, situation)
  }

  claim every tested: Size {
    depends_on(one, satellite, field_at, tested) == depends_on(other, satellite, field_at, tested)
  }

  decreases field_at

  prove every earlier in 0..field_at {
    (every situation: Situation {
      is_sent(one, satellite, earlier, situation) == is_sent(other, satellite, earlier, situation)
    })
      and every tested: Size {
        depends_on(one, satellite, earlier, tested) == depends_on(other, satellite, earlier, tested)
      }
  } by {
    sends_alike(one, other, satellite, earlier)
  }
}

proof fn cites_alike(
  one: Packet,
  other: Packet,
  satellite: Satellite,
  field_at: Size,
  source: Source?,
) {
  require match_but_for_accepting(one, other, satellite)
  claim decides_sending(one, satellite, field_at, source)
    == decides_sending(other, satellite, field_at, source)

  sends_alike(one, other, satellite, field_at)
}

proof fn judges_alike(one: Field, other: Field, mode: Mode, finding: Finding) {
  require is_same_but_for_accepting(one, other, finding.satellite)
  claim is_conversion_fault(one, finding.satellite, finding.source)
    == is_conversion_fault(other, finding.satellite, finding.source)
  claim if finding.fault.kind is not :faulty_conversion
      or accepts_conversion(one, finding.satellite)
        == accepts_conversion(other, finding.satellite) {
    is_limit_fault(one, finding.satellite, mode, finding.fault.kind, finding.source)
      == is_limit_fault(other, finding.satellite, mode, finding.fault.kind, finding.source)
  }
}
