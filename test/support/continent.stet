// The continent that the scripts and the bench spread their channels over.
import dcs { Site }
import random

// Draws a site in the United States, on one of 1,000 frequencies that are 12.5 kHz apart. Unless a
// reach is given, that's drawn too, from 10 to 100 km.
pub fn draw_site(
  edit rng: random.Rng,
  lowest_frequency: Int = 144_000_000,
  width: Int = 12_500,
  reach: Int? = none,
) -> Site {
  Site(
    frequency: lowest_frequency + 12_500 * rng.below(1000),
    width: width,
    latitude: rng.between(25_000_000, 49_000_000),
    longitude: rng.between(-125_000_000, -67_000_000),
    reach: reach else rng.between(10_000, 100_000),
  )
}
