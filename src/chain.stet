// Who holds hands with whom, and how hard each grip is being pulled. Where the children stand is
// kept elsewhere, so no movement can change their order.

// A child's number on the class register.
pub type Child = Size

pub type End = front | back

pub fn End.other(self) -> End {
  if self is :front { :back } else { :front }
}

pub const breaking_strain = 1000

// Grip i joins `order[i]` to `order[i + 1]`, and has `strains[i]`. `gap` is the grip that has let
// go, if one has.
pub type Chain {
  pub readonly order: List<Child>,
  pub readonly strains: List<Size>,
  pub readonly gap: Size? = none,
}
  claim @order.size >= 2 and @strains.size == @order.size - 1

  // Only the most strained grip is ever broken, and only if it's at the limit.
  claim if @gap is some(grip) {
    grip < @strains.size
      and @strains[grip] >= breaking_strain
      and every strain in @strains { strain <= @strains[grip] }
  }

  // Of two that are equally strained, it's the one nearer the front.
  claim if @gap is some(grip) {
    every earlier in 0..grip { @strains[earlier] < @strains[grip] }
  }

  // No grip that's at the limit goes unnoticed.
  claim if @gap is none {
    every strain in @strains { strain < breaking_strain }
  }

  // Nobody is in the chain twice.
  claim every child in @order { @order.count(each => each == child) == 1 }

// Children 0 and 1 are "it".
pub fn Chain.new() -> Chain {
  claim result.order == [0, 1] and result.gap is none

  Chain { order: [0, 1], strains: [0] }
}

pub fn Chain.is_whole(self) -> Bool { @gap is none }

// Returns the child who is this many places in from an end.
pub fn Chain.child_from(self, end: End, places: Size = 0) -> Child {
  require places < @order.size

  @order[if end is :front { places } else { @order.size - 1 - places }]
}

// Returns the grip that has this many others between it and an end.
pub fn Chain.grip_from(self, end: End, places: Size) -> Size {
  require places < @strains.size

  // It's the grip between the child that many places in and the next one.
  claim result < @strains.size
  claim [@order[result], @order[result + 1]].has(@child_from(end, places))
  claim [@order[result], @order[result + 1]].has(@child_from(end, places + 1))

  if end is :front { places } else { @strains.size - 1 - places }
}

pub fn Chain.join(edit self, child: Child, end: End) {
  proved require @is_whole() and not @order.has(child)
  claim @order == if end is :front { [child] + old @order } else { old @order + [child] }
  claim @strains == if end is :front { [0] + old @strains } else { old @strains + [0] }
  claim @is_whole()

  match end {
    :front => {
      @order.insert(0, child)
      @strains.insert(0, 0)
    }
    :back => {
      @order.push(child)
      @strains.push(0)
    }
  }
}

// Puts these strains on the grips. If any has reached the limit, the most strained one breaks.
pub fn Chain.bear(edit self, strains: [Size]) {
  proved require @is_whole() and strains.size == @strains.size
  claim @order == old @order and @strains == strains
  claim @is_whole() == every strain in strains { strain < breaking_strain }
  claim if @gap is some(broken) {
    every strain in strains { strain <= strains[broken] }
  }

  @strains = copy strains
  if strains.find_max_by(strain => strain) is some(grip) and strains[grip] >= breaking_strain {
    @gap = grip
  }
}

// The two who let go join hands again, and everyone takes a fresh grip.
pub fn Chain.mend(edit self) {
  claim @order == old @order and @is_whole()

  @gap = none
  @strains = List.filled(@strains.size, 0)
}
