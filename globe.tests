test "the chord of every arc is right to 2 cm" {
  diameter = 2.0 * 6_371_000.0
  for arc in 0..=2_000_000 {
    expect F64(chord(arc)).is_near(100.0 * diameter * (F64(arc) / diameter).sin(), 2.0)
  }
}
