// A forest's chance. It's never used up, so what one creature draws can't shift another's luck, and
// two forests that have the same Luck draw the same for the same occasion.
import json { Json }
import random { Rng }

pub type Luck { seed: u64 }

pub Luck is Json

// All that's left to chance, once the puddles have been scattered.
pub type Chance = shower | waking | next_hollow | way_home | first_stop | next_stop | toll

pub fn Luck.new(seed: u64) -> Luck { Luck { seed } }

// The dice for one occasion, whose `keys` say whose chance it is, and which of theirs. Where
// there's a choice of puddles, roll for each in the order of their ids, so that digging one more
// doesn't change the rolls of the rest.
pub fn Luck.dice(self, chance: Chance, keys: [Int]) -> Rng {
  var dice = random.stream(@seed, Int(chance))
  for key in keys { dice = random.stream(dice.next(), key) }
  dice
}

test "the same occasion always has the same dice, and no two occasions share them" {
  var rolls = Set<u64>()
  for luck in [Luck(1), Luck(2)] {
    for chance in Chance.all {
      for k in 0..400 {
        var dice = luck.dice(chance, [k / 20, k % 20]), again = luck.dice(chance, [k / 20, k % 20])
        roll = dice.next()
        expect roll == again.next() and rolls.add(roll)
      }
    }
  }
}
