// Repeatable random numbers. They're made from SHA-256 alone, and not by the `random` module, so
// that an auditor can get the same ones with a few lines of any language.
import sha256

pub type Dice { key: [u8; 32], block: [u8; 32] = [0; 32], rolls: Size = 0 }

pub fn Dice.new(label: Str) -> Dice { Dice { key: sha256.sha256(label) } }

// The remainder favors small results, but by less than 1 in 10^14 for any `count` in a draw.
pub fn Dice.below(edit self, count: Size) -> Size {
  require count >= 1
  claim result < count

  word = @rolls % 4
  if word == 0 {
    var hasher = sha256.Sha256.new()
    hasher.add(@key)
    @block = hasher.digest_with(u64(@rolls / 4).be_bytes())
  }

  @rolls += 1
  Int(@block.load_be64(word * 8) % u64(count))
}

pub fn Dice.shuffle(edit self, edit items: [Size]) {
  claim is_permutation(items, old items)

  for i in reverse 1..items.size { items.swap(i, @below(i + 1)) }
}

pub fn first_roll(label: Str, count: Size) -> Size {
  require count >= 1
  claim result < count

  var dice = Dice(label)
  dice.below(count)
}
