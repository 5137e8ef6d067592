const rhythm = Rhythm { cycle: 5, length: 2, volume: 4, start: 4 }

fn first_snores(of: Rhythm) -> List<Int> { List.filled_by(10, beat => Int(of.snore(beat))) }

test "a snore repeats on its cycle, even before its start" {
  expect first_snores(rhythm) == [4, 0, 0, 0, 4, 4, 0, 0, 0, 4]
}

test "each delay moves the rhythm one beat later" {
  expect first_snores(rhythm.delayed()) == [4, 4, 0, 0, 0, 4, 4, 0, 0, 0]
  expect first_snores(rhythm.delayed().delayed()) == [0, 4, 4, 0, 0, 0, 4, 4, 0, 0]
}
