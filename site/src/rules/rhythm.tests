expect Rhythm.of_gaps(300, 300, 600).shares() == [210, 210, 420]
expect Rhythm.of_gaps(3, 3, 2).shares() == [315, 315, 210]
expect Rhythm.of_gaps(100, 450, 450).shares() == [84, 378, 378]
expect Rhythm.of_gaps(1, 1, 1).squared_distance(Rhythm.of_gaps(1, 1, 2)) == 29_400

expect divide_rounded(14, 10) == 1 and divide_rounded(15, 10) == 2
expect divide_rounded(-14, 10) == -1 and divide_rounded(-16, 10) == -2

test "each share is within one part of its gap" (first: u16, second: u16, third: u16) {
  gaps = [Int(first), Int(second), Int(third) + 1]
  for i, share in Rhythm.of_gaps(gaps[0], gaps[1], gaps[2]).shares() {
    expect (share * gaps.sum() - gaps[i] * whole).abs() <= gaps.sum()
  }
}
