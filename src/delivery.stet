// How far each of a block's planes has got on its way to the ground.

import bytes { Bytes }
import ./block { PlaneSet, has_plane, only_plane }
import ./transpose { Bit }

pub type Delivery {
  pub readonly unacknowledged: PlaneSet,
  pub readonly unsent: PlaneSet,  // These wait for a pass, for the first time or after a loss.
  pub readonly never_sent: PlaneSet,
}
  // An acknowledged plane doesn't wait for a pass, and one that has never been sent does.
  claim @unsent & ~@unacknowledged == 0 and @never_sent & ~@unsent == 0

pub Delivery is Bytes

// How far one plane has got. One that's absent was acknowledged, discarded or shed, or was never
// recorded.
pub spec type Status = never_sent | sent | queued_again | absent

pub spec fn Delivery.status(self, bit: Bit) -> Status {
  claim (result != :absent) == has_plane(@unacknowledged, bit)
  claim result.is_unsent() == has_plane(@unsent, bit)

  if has_plane(@never_sent, bit) { return :never_sent }
  if has_plane(@unsent, bit) { return :queued_again }
  if has_plane(@unacknowledged, bit) { :sent } else { :absent }
}

pub spec fn Status.is_unsent(self) -> Bool { self is :never_sent | :queued_again }

// A receipt only acknowledges a plane that has been sent, and that it doesn't list as missing.
pub spec fn Status.after_receipt(self, is_missing: Bool) -> Status {
  match self {
    :sent | :queued_again => if is_missing { :queued_again } else { :absent }
    :never_sent | :absent => self
  }
}

pub fn Delivery.new(planes: PlaneSet) -> Delivery {
  claim result.unacknowledged == planes and result.never_sent == planes

  Delivery { unacknowledged: planes, unsent: planes, never_sent: planes }
}

// Returns none if no delivery could have these sets.
pub fn Delivery.of(unacknowledged: PlaneSet, unsent: PlaneSet, never_sent: PlaneSet) -> Delivery? {
  if unsent & ~unacknowledged != 0 or never_sent & ~unsent != 0 { return none }
  Delivery { unacknowledged, unsent, never_sent }
}

pub fn Delivery.mark_sent(edit self, bit: Bit) {
  claim @unacknowledged == old @unacknowledged
  claim every other in 0..32 {
    has_plane(@unsent, other) == (has_plane(old @unsent, other) and other != bit)
      and has_plane(@never_sent, other) == (has_plane(old @never_sent, other) and other != bit)
  }

  @unsent &= ~only_plane(bit)
  @never_sent &= ~only_plane(bit)
}

pub spec fn Delivery.after_sending(self, bit: Bit) -> Delivery {
  claim every other in 0..32 {
    result.status(other)
      == if other == bit and @status(bit) != :absent { :sent } else { @status(other) }
  }

  var delivery = self
  delivery.mark_sent(bit)
  delivery
}

// Takes the ground's word that it lacks just these planes, and queues them again. An old receipt
// can't undo what a newer one acknowledged. Nor can a receipt acknowledge a plane that was never
// sent, as one would if it was about other data with the same numbers.
pub fn Delivery.apply_receipt(edit self, missing: PlaneSet) {
  claim every bit in 0..32 {
    has_plane(@unacknowledged, bit)
      == (has_plane(old @unacknowledged, bit)
        and (has_plane(missing, bit) or has_plane(old @never_sent, bit)))
  }

  claim @unsent == @unacknowledged
  claim if not (old self).is_in_doubt() { identical(self, old self) }

  @unacknowledged &= missing | @never_sent
  @unsent = @unacknowledged
}

pub spec fn Delivery.after_receipt(self, missing: PlaneSet) -> Delivery {
  claim every bit in 0..32 {
    result.status(bit) == @status(bit).after_receipt(has_plane(missing, bit))
  }

  var delivery = self
  delivery.apply_receipt(missing)
  delivery
}

// The delivery once a plane has been given up, whether or not it was sent.
pub fn Delivery.without(self, bit: Bit) -> Delivery {
  claim every other in 0..32 {
    result.status(other) == if other == bit { :absent } else { @status(other) }
  }

  claim result.unacknowledged == @unacknowledged & ~only_plane(bit)
  claim if has_plane(@unacknowledged, bit) {
    result.unacknowledged.count_ones() == @unacknowledged.count_ones() - 1
  }

  kept = ~only_plane(bit)
  Delivery {
    unacknowledged: @unacknowledged & kept,
    unsent: @unsent & kept,
    never_sent: @never_sent & kept,
  }
}

// Says whether every plane has been acknowledged, discarded or shed. Some may never have arrived.
pub fn Delivery.is_all_gone(self) -> Bool { @unacknowledged == 0 }

// Says whether a plane has been sent but not acknowledged. If none has, no receipt changes
// anything.
pub fn Delivery.is_in_doubt(self) -> Bool { @unacknowledged != @never_sent }
