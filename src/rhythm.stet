// When one sleeper snores, and how loudly.

pub type Beat = Size

// Creaks and snores are on the same scale.
pub type Loudness = Int where 0 <= it <= 9

pub type Cycle = Int where 2 <= it <= 9

// Every cycle divides this, so all of a house's snoring repeats after this many beats.
pub const common_cycle = 2520

// A snore of `length` beats begins on the beat `start`, and every `cycle` beats before and after.
pub data Rhythm { cycle: Cycle, length: Int, volume: Loudness, start: Beat }
  where 1 <= length < cycle

pub fn Rhythm.snore(self, beat: Beat) -> Loudness {
  if (beat - @start).floor_mod(@cycle) < @length { @volume } else { 0 }
}

// These two claims settle every beat: one cycle is spelled out, and the others repeat it.
pub proof fn snores_keep_time(rhythm: Rhythm, beat: Beat, later: Beat) {
  spec since_start = beat - rhythm.start
  claim if 0 <= since_start < rhythm.cycle {
    rhythm.snore(beat) == if since_start < rhythm.length { rhythm.volume } else { 0 }
  }

  claim if later == beat + rhythm.cycle { rhythm.snore(later) == rhythm.snore(beat) }
}

pub fn Rhythm.delayed(self) -> Rhythm {
  // Every snore and every silence comes exactly one beat later.
  claim every beat: Beat {
    if beat > 0 { result.snore(beat) == @snore(beat - 1) }
  }

  Rhythm { ..self, start: @start + 1 }
}
