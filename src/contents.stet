// How much is in a container, whether it's a sample's or an aliquot's.
import error
import server/store

pub type Milliliters = Decimal(3)
pub type Volume = Milliliters where 0 < it <= 1_000_000

// `volume` is what went in, and `drawn` is the total of the aliquots that were taken out.
// `is_emptied` means that the rest was used up in a test, or discarded.
pub type Contents {
  pub readonly volume: Volume,
  pub readonly drawn: Milliliters = 0,
  pub readonly is_emptied: Bool = false,
} where 0 <= drawn <= volume

pub Contents is store.Row, Equal

pub fn Contents.new(volume: Volume) -> Contents { Contents { volume } }

pub fn Contents.remaining(self) -> Milliliters {
  claim result >= 0
  claim result == if @is_emptied { 0 } else { @volume - @drawn }

  if @is_emptied { 0 } else { @volume - @drawn }
}

pub fn Contents.draw(edit self, amount: Volume) {
  claim fails == (amount > (old self).remaining())
  claim @remaining() == (old self).remaining() - if succeeds { amount } else { 0 }

  if amount > @remaining() {
    fail error.conflict("that's more than remains in the container", code: "not_enough")
  }

  @drawn += amount
}

pub fn Contents.correct_volume(edit self, volume: Volume) {
  if volume == @volume { return }
  if @is_emptied {
    fail error.conflict("the container has been emptied", code: "empty")
  }

  if volume < @drawn {
    fail error.conflict("more than that has already been drawn", code: "already_drawn")
  }

  @volume = volume
}

pub fn Contents.check_not_empty(self) {
  if @remaining() == 0 {
    fail error.conflict("nothing remains in the container", code: "empty")
  }
}

// Takes all that remains, and returns how much that was.
pub fn Contents.empty_out(edit self) -> Milliliters {
  @check_not_empty()
  rest = @remaining()
  @is_emptied = true
  rest
}
