// Throws that a seed repeats. They all go through `below`, whose numbers Stet keeps from one
// release to the next.
import random

pub type Dice { numbers: random.Rng }

pub fn Dice.new(seed: Int) -> Dice { Dice { numbers: random.new(seed) } }

pub fn Dice.between(edit self, low: Int, high: Int) -> Int { low + @numbers.below(high - low + 1) }

pub fn Dice.one_in(edit self, throws: Int) -> Bool { @numbers.below(throws) == 0 }

pub fn Dice.one_of<T: Copy>(edit self, choices: [T]) -> T { choices[@numbers.below(choices.size)] }
