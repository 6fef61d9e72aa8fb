// Addition sequences of small numbers: every member but 1 is the sum of two members.

// A member that isn't a digit is only a helper on the way to others, so it gives up its slot early.
pub data Member { value: Int, is_digit: Bool }

// The members ascend from 1, which is always a digit.
pub type Sequence { pub readonly members: List<Member> } where members.size > 0

pub fn Sequence.new() -> Sequence { Sequence { members: [Member { value: 1, is_digit: true }] } }

pub fn Sequence.largest(self) -> Int { @members[@members.size - 1].value }

pub fn Sequence.find(self, value: Int) -> Size? {
  at = @members.partition_point(member => member.value < value)
  if at < @members.size and @members[at].value == value { at } else { none }
}

// Adds a member, if it's new. A digit stays a digit. Call `complete` when all are in.
pub fn Sequence.add(edit self, value: Int, is_digit: Bool) {
  require value >= 1

  at = @members.partition_point(member => member.value < value)
  if at < @members.size and @members[at].value == value {
    if is_digit { @members[at].is_digit = true }
  } else {
    @members.insert(at, Member { value, is_digit })
  }
}

// Drops the members, apart from 1, whose positions aren't wanted. This too may need a `complete`.
pub fn Sequence.retain(edit self, is_wanted: fn(Size) -> Bool) {
  var kept = 1
  for at in 1..@members.size {
    if is_wanted(at) {
      @members[kept] = @members[at]
      kept += 1
    }
  }

  @members.truncate(kept)
}

// Makes a digit a helper, or a helper a digit.
pub fn Sequence.switch_role(edit self, at: Size) {
  if at > 0 { @members[at].is_digit = not @members[at].is_digit }
}

// Returns the positions of two members that add up to the value, with the first as large as it can
// be.
pub fn Sequence.addends(self, value: Int) -> (Size, Size)? {
  var low = 0, high = @members.partition_point(member => member.value < value) - 1
  while low <= high {
    sum = @members[low].value + @members[high].value
    if sum == value { return (high, low) }
    if sum < value { low += 1 } else { high -= 1 }
  }

  none
}

// Adds helpers until every member is the sum of two others.
pub fn Sequence.complete(edit self) {
  var value = @largest()
  while value > 1 {
    if @addends(value) is none { @bridge_to(value) }
    value = @members[@position_of(value) - 1].value
  }
}

pub fn Sequence.position_of(self, value: Int) -> Size { @find(value) else panic("it's a member") }

// Adds smaller helpers that make this member a sum. They may need helpers of their own.
fn Sequence.bridge_to(edit self, value: Int) {
  at = @position_of(value)
  for below in reverse 0..at {
    helper = value - @members[below].value
    if @addends(helper) is not none { return @add(helper, false) }
  }

  // One helper isn't enough, so take a step of the continued fraction: reach the next member's
  // largest multiple by doubling and adding, and leave the remainder as a new member.
  unit = @members[at - 1].value
  if value % unit > 0 { @add(value % unit, false) }
  var multiple = value / unit
  while multiple > 1 {
    @add(multiple * unit, false)
    multiple = if multiple % 2 == 0 { multiple / 2 } else { multiple - 1 }
  }
}
