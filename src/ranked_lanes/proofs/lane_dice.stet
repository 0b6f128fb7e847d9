// The terms and lemmas that the lane dice's proofs use.
part of lane_dice

spec fn are_prepared(prepared: [Prepared; prepared_people], low: GangRows, gangs: Int) -> Bool {
  require gangs <= gang_count

  every person in 0..prepared_people {
    every gang in 0..gangs { prepared[person].is_for(gang, low[gang], u32(person)) }
  }
}

spec fn is_leaving(
  leaving: GangRows,
  bad_harvest: LaneSet,
  cutoffs: (Cutoff, Cutoff),
  gangs: Int,
) -> Bool {
  require gangs <= gang_count

  every gang in 0..gangs {
    every lane in 0..gang_size {
      leaving[gang][lane]
        == limit_of(if has_bit(bad_harvest[gang], lane) { cutoffs.1 } else { cutoffs.0 })
    }
  }
}

spec fn LaneDice.has_certainties(self, before: Throw, throw: Throw, fate: Fate) -> Bool {
  every lane in 0..width {
    leaves = if @has_bad_harvest(lane) { fate.leaves_in_bad_year } else { fate.leaves }
    is_in(lane, throw.dies) == (is_in(lane, before.dies) or fate.dies == certain)
      and is_in(lane, throw.leaves) == (is_in(lane, before.leaves) or leaves == certain)
      and is_in(lane, throw.returns) == (is_in(lane, before.returns) or fate.returns == certain)
  }
}

proof fn home_is_decided(
  lane_dice: LaneDice,
  before: Throw,
  throw: Throw,
  lanes: LaneSet,
  ticket: Int,
  fate: Fate,
) {
  require lane_dice.is_ready(), lane_dice.leaving_cutoffs == (fate.leaves, fate.leaves_in_bad_year)
  require lane_dice.has_thrown(
    before,
    Limits { dies: limit_of(fate.dies), can_leave: true, returns: none },
    lanes,
    ticket,
  )
  require lane_dice.has_certainties(before, throw, fate)
  claim lane_dice.decides_home(throw, lanes, ticket, fate)
}

// The throw compares this draw with the limits, in one lane of a gang.
spec fn LaneDice.has_judged(
  self,
  throw: Throw,
  limits: Limits,
  gang: Gang,
  lane: masks.Lane16,
  draw: Int,
) -> Bool {
  has_bit(throw.dies[gang], lane) == (draw < limits.dies)
    and (if limits.can_leave {
      has_bit(throw.leaves[gang], lane) == (draw < @leaving[gang][lane])
    })
    and (if limits.returns is some(limit) { has_bit(throw.returns[gang], lane) == (draw < limit) })
}

// It does so for each lane of a gang, with the draws that start from this row.
spec fn LaneDice.has_judged_gang(
  self,
  throw: Throw,
  limits: Limits,
  gang: Gang,
  starts: GangRow,
) -> Bool {
  every lane in 0..gang_size {
    @has_judged(throw, limits, gang, lane, finished(stirred(starts[lane]), @high[gang][lane]))
  }
}

// It does so for each lane of a set, with the draws of this ticket.
spec fn LaneDice.has_thrown(
  self,
  throw: Throw,
  limits: Limits,
  lanes: LaneSet,
  ticket: Int,
) -> Bool {
  every lane in 0..width {
    draw = long_draw(@key(lane), ticket)
    if is_in(lane, lanes) {
      is_in(lane, throw.dies) == (draw < limits.dies)
        and (if limits.can_leave {
          is_in(lane, throw.leaves) == (draw < @leaving[lane / gang_size][lane % gang_size])
        })
        and (if limits.returns is some(limit) { is_in(lane, throw.returns) == (draw < limit) })
    }
  }
}

proof fn gangs_make_a_throw(
  lane_dice: LaneDice,
  throw: Throw,
  limits: Limits,
  lanes: LaneSet,
  ticket: u32,
) {
  require every gang in 0..gang_count {
    every lane in 0..gang_size {
      if has_bit(lanes[gang], lane) {
        lane_dice.has_judged(
          throw,
          limits,
          gang,
          lane,
          finished(
            stirred(started(lane_dice.low[gang][lane], offset_of(ticket))),
            lane_dice.high[gang][lane],
          ),
        )
      }
    }
  }

  claim lane_dice.has_thrown(throw, limits, lanes, ticket)
}

// These are the same steps for one lane.
spec fn started(low: u32, offset: u32) -> u32 {
  opaque
  (offset +% low) ^ ((offset +% low) >> 16)
}

spec fn stirred(number: u32) -> u32 {
  opaque
  number *% 0x21f0_aaad
}

spec fn finished(number: u32, high: u32) -> u32 {
  opaque
  (number ^ (number >> 15) ^ high) *% 0x735a_2d97
}

// They give the plain run's draw, with two more bits at the end.
spec fn long_draw(key: Key, ticket: Int) -> u32 {
  claim result / 4 == drawn(key, ticket)

  finished(stirred(started(key.low, offset_of(u32.wrap(ticket)))), key.high)
}

spec fn is_first_ticket(ticket: u32) -> Bool { ticket % (1 << 20) == 0 and ticket < 1 << 31 }

spec fn Prepared.is_for(self, gang: Gang, low: GangRow, person: u32) -> Bool {
  every lane in 0..gang_size {
    sum = offset_of(person) +% low[lane]
    @top[gang][lane] == twice(sum & top_bits) and @rest[gang][lane] == started(sum & ~top_bits, 0)
  }
}

proof fn shortcut_starts_the_same(low: u32, ticket: u32, person: u32) {
  require is_first_ticket(ticket), person < prepared_people

  spec sum = offset_of(person) +% low
  claim ((twice(sum & top_bits) +% twice(offset_of(ticket))) & twice(top_bits))
      ^ started(sum & ~top_bits, 0)
    == started(low, offset_of(ticket + person))

  prove offset_of(ticket + person) == offset_of(ticket) +% offset_of(person)
  top_bits_add_apart(sum, offset_of(ticket))
}

proof fn top_bits_add_apart(sum: u32, offset: u32) {
  require offset & ~top_bits == 0
  claim ((twice(sum & top_bits) +% twice(offset)) & twice(top_bits)) ^ started(sum & ~top_bits, 0)
    == started(sum, offset)
}
