// Finds the fields of a packet that share bits and can be sent together.
import ./condition { Condition, Situation }
import ./layout { Layout }

// A field as one satellite sends it.
pub data Slot { field_at: Size, layout: Layout, condition: Condition }

// The two are positions in the list of slots. `example` is a situation in which both are sent.
pub data Clash { left: Size, right: Size, example: Situation }

pub spec fn are_sent_together(left: Slot, right: Slot) -> Bool {
  any situation: Situation {
    left.condition.holds(situation) and right.condition.holds(situation)
  }
}

pub spec fn collide(left: Slot, right: Slot) -> Bool {
  left.layout.first <= right.layout.last
    and right.layout.first <= left.layout.last
    and are_sent_together(left, right)
}

pub spec fn lists(clashes: [Clash], left: Int, right: Int) -> Bool {
  any clash in clashes { clash.left == left and clash.right == right }
}

pub spec fn is_real(clash: Clash, slots: [Slot]) -> Bool {
  clash.left < clash.right < slots.size
    and slots[clash.left].layout.first
      <= slots[clash.right].layout.first
      <= slots[clash.left].layout.last
    and slots[clash.left].condition.holds(clash.example)
    and slots[clash.right].condition.holds(clash.example)
}

// The slots are in the order of their first bits, so each is compared only with those that start
// inside it.
pub fn clashes(slots: [Slot]) -> List<Clash> {
  proved require every j in 0..slots.size {
    every i in 0..j { slots[i].layout.first <= slots[j].layout.first }
  }

  claim every clash in result { is_real(clash, slots) }
  claim every left in 0..slots.size {
    every right in left + 1..slots.size {
      if collide(slots[left], slots[right]) { lists(result, left, right) }
    }
  }

  var found = List<Clash>()
  for left, slot in slots {
    for right in left + 1..slots.size {
      if slots[right].layout.first > slot.layout.last { break }
      if slot.condition.example_with(slots[right].condition) is some(example) {
        found.push(Clash { left, right, example })
      }
    }
  }

  found
}
