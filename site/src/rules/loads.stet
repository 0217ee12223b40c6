// Pots come in kiln loads. Pots, loads and the places in a load all count from 1.

pub const load_size = 10

pub fn load_of(number: Size) -> Int {
  claim if number >= 1 { 10 * result - 10 < number <= 10 * result }

  (number - 1) / load_size + 1
}

pub fn place_in_load(number: Size) -> Int {
  claim if number >= 1 { 10 * (load_of(number) - 1) + result == number }

  (number - 1) % load_size + 1
}
