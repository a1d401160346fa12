part of presence

pub proof fn is_sent_alike(packet: Packet, one: Satellite, other: Satellite, field_at: Int) {
  require lay_out_alike(packet, one, other)
  claim every situation: Situation {
    is_sent(packet, one, field_at, situation) == is_sent(packet, other, field_at, situation)
  }

  claim every tested: Size {
    depends_on(packet, one, field_at, tested) == depends_on(packet, other, field_at, tested)
  }

  decreases field_at

  prove every earlier in 0..field_at {
    (every situation: Situation {
      is_sent(packet, one, earlier, situation) == is_sent(packet, other, earlier, situation)
    })
      and every tested: Size {
        depends_on(packet, one, earlier, tested) == depends_on(packet, other, earlier, tested)
      }
  } by {
    is_sent_alike(packet, one, other, earlier)
  }
}

pub proof fn decides_alike(
  packet: Packet,
  one: Satellite,
  other: Satellite,
  field_at: Size,
  source: Source?,
) {
  require lay_out_alike(packet, one, other)
  claim decides_sending(packet, one, field_at, source)
    == decides_sending(packet, other, field_at, source)

  is_sent_alike(packet, one, other, field_at)
}
