// Whole sessions of hints, recaps and going back. They leave out the lines that the referee checks
// for every turn: the charts, the beats and the standings.
import ./computer { Level }
import ./playing { replies }

const routine = ["[", "Beat ", "Steps to go", "Pip is ", "Your move?"]

// The lines to type are given with commas between them.
fn session(seed: Int, level: Level, typed: Str, awake: Str? = none) -> Text {
  var lines = replies(seed, level, typed, awake).join([])
  lines.retain(line => {
    not (line.is_empty() or line.contains("|") or routine.any(start => line.starts_with(start)))
  })

  lines.join("\n")
}

test "hints and recaps in the first turns" {
  typed = "hint,recap,undo,.aaa,hint,aaaa,nudge uncle,recap,quit"
  expect session(7, :bold, typed) == """
    Hint: bbbb (best finish: you 47, Pip 54)
    Turn  Played         Hint           Best finish
    0                                   you 47, Pip 54
    There's no such turn to go back to.
    Hint: .aa. (best finish: you 54, Pip 54)
      Dad gropes for the lamp. You scurry back to the attic.
      You nudge Uncle, whose snores now come a beat later.
    Turn  Played         Hint           Best finish
    0                                   you 47, Pip 54
    1     .aaa           bbbb           you 54, Pip 54
    2     aaaa           .aa.           you 55, Pip 54  You were heard.
    3     nudge uncle    .aaa           you 63, Pip 52
    Your lead fell most on turn 3, by 10.
    You tiptoe back to bed. Good night.
    """
}

test "undo and retry, with turns that don't exist" {
  typed = ".aaa,NUDGE Dad,undo,b b,retry,retry 0,retry 3,retry two,recap,retry 1,recap"
  expect session(7, :bold, typed) == """
      You nudge Dad, whose snores now come a beat later.
    Back to just before turn 2.
      "Burglars!" mumbles Uncle. You scurry back to the attic.
    There's no such turn to go back to.
    There's no such turn to go back to.
    There's no such turn to go back to.
    There's no such turn to go back to.
    Turn  Played         Hint           Best finish
    0                                   you 47, Pip 54
    1     .aaa           bbbb           you 54, Pip 54
    2     bb..           .aa.           you 55, Pip 54  You were heard.
    Your lead fell most on turn 1, by 7.
    Back to just before turn 1.
    Turn  Played         Hint           Best finish
    0                                   you 47, Pip 54
    """
}

test "taking the hint the second time avoids Pip's nudge" {
  typed = "aa..,aaaa,aaaa,bbbb,aabb,.bbb,recap,undo,hint,.bb.,recap"
  expect session(3, :bold, typed) == """
      Pip nudges Nana, whose snores now come a beat later.
      "Mice again!" growls Cook. You scurry back to the lower landing.
    Turn  Played         Hint           Best finish
    0                                   you 53, Pip 56
    1     aa..           aa..           you 53, Pip 56
    2     aaaa           aaaa           you 53, Pip 56
    3     aaaa           aaaa           you 53, Pip 56
    4     bbbb           .aaa           you 53, Pip 56
    5     aabb           nudge nana     you 53, Pip 56
    6     .bbb           .bb.           you 62, Pip 62  Pip nudged Nana. You were heard.
    Your lead fell most on turn 6, by 3.
    Back to just before turn 6.
    Hint: .bb. (best finish: you 53, Pip 56)
    Turn  Played         Hint           Best finish
    0                                   you 53, Pip 56
    1     aa..           aa..           you 53, Pip 56
    2     aaaa           aaaa           you 53, Pip 56
    3     aaaa           aaaa           you 53, Pip 56
    4     bbbb           .aaa           you 53, Pip 56
    5     aabb           nudge nana     you 53, Pip 56
    6     .bb.           .bb.           you 53, Pip 56
    """
}

test "a win by the hints can be gone over and taken back" {
  typed = "aa.a,aaaa,aaaa,aaab,nudge cook,bb..,.bbb,nudge grandpa,nudge rover,.bbb,.aaa,"
    + "aaab,bbbb,bba.,aaaa,aa..,recap,undo,hint"
  expect session(37, :bold, typed) == """
      You nudge Cook, whose snores now come a beat later.
      "Mice again!" growls Cook. Pip scurries back to the upper landing.
      You nudge Grandpa, whose snores now come a beat later.
      You nudge Rover, whose snores now come a beat later.
      Dad gropes for the lamp. Pip scurries back to the lower landing.
      You grab a biscuit! Now climb the chart, whose boards turn to face you.
      Pip grabs a biscuit and turns for home.
    You dive under the blankets with your biscuit. You win!
    What now? (recap, undo, retry N, or quit)
    Turn  Played         Hint           Best finish
    0                                   you 49, Pip 52
    1     aa.a           aa.a           you 49, Pip 52
    2     aaaa           aaaa           you 49, Pip 52
    3     aaaa           aaaa           you 49, Pip 52
    4     aaab           aaab           you 49, Pip 52
    5     nudge cook     nudge cook     you 51, Pip 59  Pip was heard.
    6     bb..           bb..           you 51, Pip 59
    7     .bbb           .bbb           you 51, Pip 59
    8     nudge grandpa  nudge grandpa  you 54, Pip 60
    9     nudge rover    nudge rover    you 60, Pip 71  Pip was heard.
    10    .bbb           .bbb           you 60, Pip 71
    11    .aaa           .aaa           you 60, Pip 71
    12    aaab           aaab           you 60, Pip 71
    13    bbbb           bbbb           you 60, Pip 71
    14    bba.           bba.           you 61, Pip 71
    15    aaaa           aaaa           you 61, Pip 71
    16    aa..           aa..           you 61, Pip 71
    Your lead fell most on turn 8, by 2.
    What now? (recap, undo, retry N, or quit)
    Back to just before turn 16.
    Hint: aa.. (best finish: you 61, Pip 71)
    """
}

test "after a loss, only the study commands and help work" {
  typed = "aa.a,aa.a,.aaa,.aaa,aabb,.bbb,...b,bbbb,aaab,bbbb,b..b,aaaa,bbbb,..aa,hint,aa,,"
    + "recap,help,retry 14,hint,quit"
  expect session(42, :bold, typed) == """
      Pip grabs a biscuit and turns for home.
      You grab a biscuit! Now climb the chart, whose boards turn to face you.
    From the attic comes a small, smug crunch. Pip wins!
    What now? (recap, undo, retry N, or quit)
    The race is over.
    What now? (recap, undo, retry N, or quit)
    The race is over.
    What now? (recap, undo, retry N, or quit)
    The race is over.
    What now? (recap, undo, retry N, or quit)
    Turn  Played         Hint           Best finish
    0                                   you 55, Pip 55
    1     aa.a           aa.a           you 55, Pip 55
    2     aa.a           aa.a           you 55, Pip 55
    3     .aaa           .aaa           you 55, Pip 55
    4     .aaa           .aaa           you 55, Pip 55
    5     aabb           aabb           you 55, Pip 55
    6     .bbb           .bbb           you 55, Pip 55
    7     ...b           ...b           you 55, Pip 55
    8     bbbb           bbbb           you 55, Pip 55
    9     aaab           aaab           you 55, Pip 55
    10    bbbb           bbbb           you 55, Pip 55
    11    b..b           b..b           you 56, Pip 55
    12    aaaa           aaaa           you 56, Pip 55
    13    bbbb           bbbb           you 56, Pip 55
    14    ..aa           ..aa           you 57, Pip 55
    Your lead fell most on turn 11, by 1.
    What now? (recap, undo, retry N, or quit)
    Race Pip from the attic to the pantry and back. A step is heard if its board's
    creak is louder than the snoring in that room on that beat, and then you go back
    to your last landing. Landings never creak.
    Each row of the chart is a room, with its boards on the left and its snoring on
    the coming beats on the right. Y is you and P is Pip. You walk left to right.
    A snore fills its own room, and half of it reaches the rooms beside, above and
    below.
    A turn is four beats. Pip chooses halfway through your turn, and you halfway
    through Pip's, so a nudge can expose the last two steps of either.
      aa.b          up to four moves, one to a beat. A letter steps into or along
                    that room, or straight across from the other one. A dot waits.
      nudge NAME    spend your turn to delay that sleeper's snores by a beat
      try ...       see what some moves or a nudge would do, without committing
      hint          get a safe turn, and each child's best finish: the first beat
                    on which they could be home, if nobody nudged again
      recap         go over the turns so far, and see where you lost your lead
      undo          take back your last turn
      retry N       go back to just before turn N
      look, help, quit
    What now? (recap, undo, retry N, or quit)
    Back to just before turn 14.
    Hint: ..aa (best finish: you 57, Pip 55)
    You tiptoe back to bed. Good night.
    """
}

test "a tie stays for a recap" {
  typed = ".aa.,.a.a,aaab,.b.b,bb.b,baaa,nudge cook,aaaa,.aab,.bbb,b..b,bbbb,.bbb,aa.a,"
    + "aaaa,recap,retry 16,quit"
  expect session(35, :bold, typed) == """
      You nudge Cook, whose snores now come a beat later.
      Pip grabs a biscuit and turns for home.
      You grab a biscuit! Now climb the chart, whose boards turn to face you.
    You tumble into the attic together. It's a tie!
    What now? (recap, undo, retry N, or quit)
    Turn  Played         Hint           Best finish
    0                                   you 59, Pip 59
    1     .aa.           .aa.           you 59, Pip 59
    2     .a.a           .a.a           you 59, Pip 59
    3     aaab           aaab           you 59, Pip 59
    4     .b.b           .b.b           you 59, Pip 59
    5     bb.b           bb.b           you 61, Pip 59
    6     baaa           baaa           you 61, Pip 59
    7     nudge cook     nudge cook     you 59, Pip 59
    8     aaaa           aaaa           you 59, Pip 59
    9     .aab           .aab           you 59, Pip 59
    10    .bbb           .bbb           you 59, Pip 59
    11    b..b           b..b           you 59, Pip 59
    12    bbbb           bbbb           you 59, Pip 59
    13    .bbb           .bbb           you 59, Pip 59
    14    aa.a           aa.a           you 59, Pip 59
    15    aaaa           aaaa           you 59, Pip 59
    Your lead fell most on turn 5, by 2.
    What now? (recap, undo, retry N, or quit)
    There's no such turn to go back to.
    What now? (recap, undo, retry N, or quit)
    You tiptoe back to bed. Good night.
    """
}

test "Dad lies awake, and can't be nudged" {
  typed = "nudge dad,try nudge Dad,try .aaa,hint,bbbb,recap,quit"
  expect session(7, :bold, typed, awake: "dad") == """
    Dad is already awake.
    Dad is already awake.
    If you went, and nobody nudged:
      Beat 0   You: still
      Beat 1   You: CREAK 2 over snore 1!
    Hint: bbbb (best finish: you 48, Pip 58)
    Turn  Played         Hint           Best finish
    0                                   you 48, Pip 58
    1     bbbb           bbbb           you 48, Pip 58
    You tiptoe back to bed. Good night.
    """
}

test "with two awake, one of them hears a step in the usual words" {
  typed = "nudge mum,nudge uncle,.aaa,try nudge rover,undo,...b,recap,hint"
  expect session(7, :sly, typed, awake: "MUM,uncle") == """
    Mum is already awake.
    Uncle is already awake.
    If you nudged Rover:
      Beat 4   Pip: creak 2 under snore 2
      Beat 5   Pip: creak 3 under snore 5
    Back to just before turn 1.
      "Burglars!" mumbles Uncle. You scurry back to the attic.
    Turn  Played         Hint           Best finish
    0                                   you 67, Pip 67
    1     ...b           bbbb           you 67, Pip 67  You were heard.
    Hint: aaa. (best finish: you 67, Pip 67)
    """
}

test "a whole race is won with Grandpa awake" {
  typed = ".aaa,nudge cook,.aaa,.abb,nudge cook,nudge cook,..bb,bb.b,nudge uncle,nudge dad,aaa.,"
    + "aa.a,aaaa,..aa,aaaa,a..a,.aaa,a...,a.aa,a...,.aa.,nudge grandpa,undo,nudge grandpa,quit"
  expect session(12, :drowsy, typed, awake: "grandpa") == """
      You nudge Cook, whose snores now come a beat later.
      You nudge Cook, whose snores now come a beat later.
      "Burglars!" mumbles Uncle. Pip scurries back to the attic.
      You nudge Cook, whose snores now come a beat later.
      You nudge Uncle, whose snores now come a beat later.
      "Burglars!" mumbles Uncle. Pip scurries back to the attic.
      You nudge Dad, whose snores now come a beat later.
      You grab a biscuit! Now climb the chart, whose boards turn to face you.
      Pip grabs a biscuit and turns for home.
    You dive under the blankets with your biscuit. You win!
    What now? (recap, undo, retry N, or quit)
    The race is over.
    What now? (recap, undo, retry N, or quit)
    Back to just before turn 21.
    Grandpa is already awake.
    You tiptoe back to bed. Good night.
    """
}

test "Pip nudges a neighbor to expose a step in the room of somebody who's awake" {
  typed = ".aa.,...a,a..b,hint,recap"
  expect session(0, :bold, typed, awake: "cook,uncle") == """
      Pip nudges Dad, whose snores now come a beat later.
      "Mice again!" growls Cook. You scurry back to the attic.
    Hint: ..aa (best finish: you 92, Pip 86)
    Turn  Played         Hint           Best finish
    0                                   you 92, Pip 92
    1     .aa.           ..aa           you 92, Pip 92
    2     ...a           ....           you 92, Pip 92
    3     a..b           a...           you 92, Pip 86  Pip nudged Dad. You were heard.
    Your lead fell most on turn 3, by 6.
    """
}

test "after five nudges that gain no ground, the hints lead on to the end" {
  typed = ".aaa,nudge auntie,a..a,nudge uncle,nudge mum,.aab,bbba,aaaa,aaaa,aaaa,aaa.,..aa,"
    + "nudge auntie,nudge auntie,aaaa,a.aa,.a.a,b...,...b,nudge nana,nudge auntie,"
    + "nudge uncle,....,nudge uncle,....,nudge uncle,....,hint,bb..,...b,b...,recap"
  expect session(387, :bold, typed) == """
      You nudge Auntie, whose snores now come a beat later.
      You nudge Uncle, whose snores now come a beat later.
      "Burglars!" mumbles Uncle. Pip scurries back to the attic.
      You nudge Mum, whose snores now come a beat later.
      You grab a biscuit! Now climb the chart, whose boards turn to face you.
      You nudge Auntie, whose snores now come a beat later.
      Pip grabs a biscuit and turns for home.
      You nudge Auntie, whose snores now come a beat later.
      You nudge Nana, whose snores now come a beat later.
      Auntie lifts her eye mask. Pip scurries back to the upper landing.
      You nudge Auntie, whose snores now come a beat later.
      You nudge Uncle, whose snores now come a beat later.
      "Burglars!" mumbles Uncle. Pip scurries back to the upper landing.
      You nudge Uncle, whose snores now come a beat later.
      "Burglars!" mumbles Uncle. Pip scurries back to the upper landing.
      You nudge Uncle, whose snores now come a beat later.
      "Burglars!" mumbles Uncle. Pip scurries back to the upper landing.
    Hint: bb.. (best finish: you 116, Pip 116)
    You tumble into the attic together. It's a tie!
    What now? (recap, undo, retry N, or quit)
    Turn  Played         Hint           Best finish
    0                                   you 63, Pip 63
    1     .aaa           .aaa           you 63, Pip 63
    2     nudge auntie   nudge auntie   you 59, Pip 63
    3     a..a           a..a           you 63, Pip 63
    4     nudge uncle    nudge uncle    you 64, Pip 71  Pip was heard.
    5     nudge mum      nudge mum      you 64, Pip 78
    6     .aab           .aab           you 64, Pip 78
    7     bbba           bbba           you 64, Pip 78
    8     aaaa           aaaa           you 64, Pip 78
    9     aaaa           aaaa           you 64, Pip 78
    10    aaaa           aaaa           you 64, Pip 78
    11    aaa.           aaa.           you 64, Pip 78
    12    ..aa           ..aa           you 64, Pip 78
    13    nudge auntie   nudge auntie   you 71, Pip 79
    14    nudge auntie   nudge auntie   you 69, Pip 79
    15    aaaa           aaaa           you 69, Pip 79
    16    a.aa           a.aa           you 72, Pip 79
    17    .a.a           .a.a           you 75, Pip 79
    18    b...           b...           you 78, Pip 79
    19    ...b           ...b           you 79, Pip 79
    20    nudge nana     nudge nana     you 85, Pip 91  Pip was heard.
    21    nudge auntie   nudge auntie   you 87, Pip 92
    22    nudge uncle    nudge uncle    you 94, Pip 100  Pip was heard.
    23    ....           ....           you 95, Pip 100
    24    nudge uncle    nudge uncle    you 102, Pip 108  Pip was heard.
    25    ....           ....           you 103, Pip 108
    26    nudge uncle    nudge uncle    you 110, Pip 116  Pip was heard.
    27    ....           ....           you 111, Pip 116
    28    bb..           bb..           you 116, Pip 116
    29    ...b           ...b           you 116, Pip 116
    30    b...           b...           you 116, Pip 116
    Your lead fell most on turn 13, by 6.
    What now? (recap, undo, retry N, or quit)
    """
}

test "nudges count whether or not they were hinted, but not once they're forgotten" {
  typed = "nudge grandpa,nudge grandpa,nudge grandpa,nudge grandpa,hint,nudge auntie,hint,recap,"
    + "undo,hint,nudge auntie,nudge auntie,hint"
  expect session(2, :bold, typed) == """
      You nudge Grandpa, whose snores now come a beat later.
      You nudge Grandpa, whose snores now come a beat later.
      You nudge Grandpa, whose snores now come a beat later.
      You nudge Grandpa, whose snores now come a beat later.
    Hint: nudge auntie (best finish: you 69, Pip 63)
      You nudge Auntie, whose snores now come a beat later.
      "Is that you, dear?" calls Nana. Pip scurries back to the upper landing.
    Hint: ...b (best finish: you 75, Pip 63)
    Turn  Played         Hint           Best finish
    0                                   you 51, Pip 51
    1     nudge grandpa  .aaa           you 57, Pip 57
    2     nudge grandpa  ...a           you 63, Pip 58
    3     nudge grandpa  aaa.           you 71, Pip 58
    4     nudge grandpa  nudge cook     you 69, Pip 57
    5     nudge auntie   nudge auntie   you 69, Pip 63  Pip was heard.
    Your lead fell most on turn 3, by 8.
    Back to just before turn 5.
    Hint: nudge auntie (best finish: you 69, Pip 63)
      You nudge Auntie, whose snores now come a beat later.
      "Is that you, dear?" calls Nana. Pip scurries back to the upper landing.
      You nudge Auntie, whose snores now come a beat later.
    Hint: aaaa (best finish: you 71, Pip 63)
    """
}

test "sly Pip gets past cover that could always be nudged away, after some turns are forgotten" {
  typed = ".,.,.,.,.,.,.,.,.,retry 6,.,.,.,.,.,.,.,.,.,.,.,.,.,.,.,.,.,recap"
  expect session(2480, :sly, typed, awake: "cook") == """
    Back to just before turn 6.
      Pip grabs a biscuit and turns for home.
    From the attic comes a small, smug crunch. Pip wins!
    What now? (recap, undo, retry N, or quit)
    Turn  Played         Hint           Best finish
    0                                   you 56, Pip 56
    1     ....           aa..           you 56, Pip 56
    2     ....           aaa.           you 68, Pip 56
    3     ....           aa..           you 68, Pip 68
    4     ....           aa..           you 68, Pip 68
    5     ....           aaa.           you 80, Pip 68
    6     ....           nudge nana     you 80, Pip 80
    7     ....           aa..           you 80, Pip 80
    8     ....           aaa.           you 86, Pip 80
    9     ....           aa..           you 92, Pip 80
    10    ....           nudge nana     you 92, Pip 80
    11    ....           aaa.           you 104, Pip 86
    12    ....           nudge dad      you 104, Pip 86
    13    ....           nudge dad      you 104, Pip 86
    14    ....           aaa.           you 110, Pip 86
    15    ....           aa..           you 116, Pip 86
    16    ....           nudge dad      you 116, Pip 86
    17    ....           aaa.           you 128, Pip 86
    18    ....           nudge nana     you 134, Pip 86
    19    ....           nudge auntie   you 134, Pip 86
    20    ....           nudge nana     you 134, Pip 86
    21    ....           aa..           you 146, Pip 86
    22    ....           nudge rover    you 146, Pip 86
    Your lead fell most on turn 2, by 12.
    What now? (recap, undo, retry N, or quit)
    """
}

test "the hint is a nudge when Pip's steps would otherwise win" {
  typed = "nudge cook,bbb.,...b,bbba,nudge grandpa,nudge nana,aa..,.aaa,..aa,a...,aa..,.aaa,"
    + "aaaa,...a,a.ab,nudge cook,bbbb,hint,nudge cook,recap"
  expect session(812, :bold, typed) == """
      You nudge Cook, whose snores now come a beat later.
      You nudge Grandpa, whose snores now come a beat later.
      You nudge Nana, whose snores now come a beat later.
      Pip grabs a biscuit and turns for home.
      You grab a biscuit! Now climb the chart, whose boards turn to face you.
      You nudge Cook, whose snores now come a beat later.
      "Mice again!" growls Cook. Pip scurries back to the upper landing.
    Hint: nudge cook (best finish: you 84, Pip 77)
      You nudge Cook, whose snores now come a beat later.
      "Mice again!" growls Cook. Pip scurries back to the upper landing.
    Turn  Played         Hint           Best finish
    0                                   you 55, Pip 55
    1     nudge cook     nudge cook     you 61, Pip 61
    2     bbb.           bbb.           you 61, Pip 61
    3     ...b           ...b           you 61, Pip 61
    4     bbba           bbba           you 61, Pip 61
    5     nudge grandpa  nudge grandpa  you 61, Pip 61
    6     nudge nana     nudge nana     you 69, Pip 68
    7     aa..           aa..           you 69, Pip 68
    8     .aaa           .aaa           you 69, Pip 68
    9     ..aa           ..aa           you 69, Pip 68
    10    a...           a...           you 69, Pip 68
    11    aa..           aa..           you 69, Pip 68
    12    .aaa           .aaa           you 75, Pip 68
    13    aaaa           aaaa           you 75, Pip 68
    14    ...a           ...a           you 75, Pip 68
    15    a.ab           a.ab           you 76, Pip 68
    16    nudge cook     nudge cook     you 76, Pip 69  Pip was heard.
    17    bbbb           bbbb           you 76, Pip 69
    18    nudge cook     nudge cook     you 84, Pip 77  Pip was heard.
    Your lead fell most on turn 12, by 6.
    """
}

test "after five nudges that gain no ground, the hint is its route even so" {
  typed = "..aa,nudge auntie,.aaa,..aa,aaa.,....,aa.b,bbb.,nudge nana,...b,nudge dad,aaaa,"
    + "nudge auntie,nudge mum,nudge auntie,nudge mum,nudge mum,....,....,....,hint,..bb"
  expect session(872, :bold, typed, awake: "cook,rover") == """
      You nudge Auntie, whose snores now come a beat later.
      You nudge Nana, whose snores now come a beat later.
      "Mice again!" growls Cook. Pip scurries back to the lower landing.
      You nudge Dad, whose snores now come a beat later.
      Pip grabs a biscuit and turns for home.
      You nudge Auntie, whose snores now come a beat later.
      You nudge Mum, whose snores now come a beat later.
      You nudge Auntie, whose snores now come a beat later.
      You nudge Mum, whose snores now come a beat later.
      You nudge Mum, whose snores now come a beat later.
    Hint: ..bb (best finish: you 116, Pip 81)
    From the attic comes a small, smug crunch. Pip wins!
    What now? (recap, undo, retry N, or quit)
    """
}

test "each kind of slip gets its own answer, and costs no turn" {
  typed = "run,aaaaa,nudge,nudge pip,nudge dad mum,try,try hint,undo 1,,look,recap,q"
  expect session(7, :bold, typed) == """
    I didn't follow that. Type moves such as aa.b, or help.
    A turn has only four beats, so give four moves at most.
    Nudge whom? Name one of the sleepers on the chart.
    Nudge whom? Name one of the sleepers on the chart.
    Nudge whom? Name one of the sleepers on the chart.
    Try what? Type try aa.b, or try nudge NAME.
    I didn't follow that. Type moves such as aa.b, or help.
    I didn't follow that. Type moves such as aa.b, or help.
    Turn  Played         Hint           Best finish
    0                                   you 47, Pip 54
    You tiptoe back to bed. Good night.
    """
  expect session(7, :bold, "?") == session(7, :bold, "help")
}

test "trying shows which routes are exposed or heard, and leaves no row in the recap" {
  typed = "aa..,aaaa,aaaa,bbbb,aabb,try .bbb,try .bb.,try aaaa,try nudge dad,recap"
  expect session(3, :bold, typed) == """
    If you went, and nobody nudged:
      Beat 20  You: still
      Beat 21  You: creak 3 under snore 6
      Beat 22  You: creak 3 under snore 6
      Beat 23  You: creak 1 under snore 2
      A nudge to Nana would expose you.
    If you went, and nobody nudged:
      Beat 20  You: still
      Beat 21  You: creak 3 under snore 6
      Beat 22  You: creak 3 under snore 6
      Beat 23  You: still
    If you went, and nobody nudged:
      Beat 20  You: CREAK 5 over snore 0!
    If you nudged Dad:
      Beat 20  Pip: not a sound
      Beat 21  Pip: creak 1 under snore 6
    Turn  Played         Hint           Best finish
    0                                   you 53, Pip 56
    1     aa..           aa..           you 53, Pip 56
    2     aaaa           aaaa           you 53, Pip 56
    3     aaaa           aaaa           you 53, Pip 56
    4     bbbb           .aaa           you 53, Pip 56
    5     aabb           nudge nana     you 53, Pip 56
    """
}

test "trying shows that Pip's steps will win, and that a nudge would stop them" {
  typed = "nudge cook,bbb.,...b,bbba,nudge grandpa,nudge nana,aa..,.aaa,..aa,a...,aa..,.aaa,aaaa,"
    + "...a,a.ab,nudge cook,bbbb,try bbbb,try nudge cook,bbbb,try a,q"
  expect session(812, :bold, typed) == """
      You nudge Cook, whose snores now come a beat later.
      You nudge Grandpa, whose snores now come a beat later.
      You nudge Nana, whose snores now come a beat later.
      Pip grabs a biscuit and turns for home.
      You grab a biscuit! Now climb the chart, whose boards turn to face you.
      You nudge Cook, whose snores now come a beat later.
      "Mice again!" growls Cook. Pip scurries back to the upper landing.
    If you went, and nobody nudged:
      Beat 68  You: creak 3 under snore 8
      Beat 69  You: safe at the upper landing
      Pip would be home on beat 69.
    If you nudged Cook:
      Beat 68  Pip: CREAK 6 over snore 2!
    From the attic comes a small, smug crunch. Pip wins!
    What now? (recap, undo, retry N, or quit)
    The race is over.
    What now? (recap, undo, retry N, or quit)
    You tiptoe back to bed. Good night.
    """
}

test "a race is won in a house with a negative seed, and the lead never falls" {
  typed = "aaa.,.aaa,nudge nana,aaaa,aaaa,nudge rover,.bbb,bbbb,aaaa,.bbb,bbbb,bbbb,bbb.,.bbb,"
    + "b...,recap"
  expect session(-5, :drowsy, typed, awake: "dad") == """
      You nudge Nana, whose snores now come a beat later.
      "Who goes there?" barks Grandpa. Pip scurries back to the attic.
      You nudge Rover, whose snores now come a beat later.
      You grab a biscuit! Now climb the chart, whose boards turn to face you.
      Pip grabs a biscuit and turns for home.
    You dive under the blankets with your biscuit. You win!
    What now? (recap, undo, retry N, or quit)
    Turn  Played         Hint           Best finish
    0                                   you 56, Pip 56
    1     aaa.           aaa.           you 56, Pip 56
    2     .aaa           .aaa           you 56, Pip 58
    3     nudge nana     nudge nana     you 56, Pip 64  Pip was heard.
    4     aaaa           aaaa           you 56, Pip 64
    5     aaaa           aaaa           you 56, Pip 64
    6     nudge rover    nudge rover    you 56, Pip 69
    7     .bbb           .bbb           you 56, Pip 69
    8     bbbb           bbbb           you 56, Pip 69
    9     aaaa           aaaa           you 56, Pip 69
    10    .bbb           .bbb           you 56, Pip 69
    11    bbbb           bbbb           you 56, Pip 69
    12    bbbb           bbbb           you 56, Pip 69
    13    bbb.           bbb.           you 56, Pip 71
    14    .bbb           .bbb           you 56, Pip 71
    15    b...           b...           you 56, Pip 71
    What now? (recap, undo, retry N, or quit)
    """
}

test "Pip nudges for as long as the player walks into it, and wins once they keep still" {
  typed = "bbbb,aa.a,abbb,aa,bb,aaaa,bb,aa,...a,aaa,...b,aaa,...b,aaa,...b,aaa,...b,aaa,...b,aaa,"
    + "...b,aaa,...b,.,.,.,.,.,.,.,.,recap"
  expect session(6, :bold, typed, awake: "nana,auntie") == """
      Pip grabs a biscuit and turns for home.
      Pip nudges Mum, whose snores now come a beat later.
      "Bed. Now," says Mum. You scurry back to the lower landing.
      Pip nudges Dad, whose snores now come a beat later.
      Dad gropes for the lamp. You scurry back to the lower landing.
      Pip nudges Dad, whose snores now come a beat later.
      Dad gropes for the lamp. You scurry back to the lower landing.
      Pip nudges Dad, whose snores now come a beat later.
      Dad gropes for the lamp. You scurry back to the lower landing.
      Pip nudges Dad, whose snores now come a beat later.
      Dad gropes for the lamp. You scurry back to the lower landing.
      Pip nudges Dad, whose snores now come a beat later.
      Dad gropes for the lamp. You scurry back to the lower landing.
      Pip nudges Dad, whose snores now come a beat later.
      Dad gropes for the lamp. You scurry back to the lower landing.
      Pip nudges Dad, whose snores now come a beat later.
      Dad gropes for the lamp. You scurry back to the lower landing.
    From the attic comes a small, smug crunch. Pip wins!
    What now? (recap, undo, retry N, or quit)
    Turn  Played         Hint           Best finish
    0                                   you 65, Pip 65
    1     bbbb           bbbb           you 65, Pip 65
    2     aa.a           aa..           you 65, Pip 65
    3     abbb           abbb           you 65, Pip 65
    4     aa..           aa..           you 65, Pip 65
    5     bb..           nudge rover    you 65, Pip 65
    6     aaaa           aaab           you 77, Pip 65
    7     bb..           nudge cook     you 77, Pip 65
    8     aa..           nudge cook     you 77, Pip 65
    9     ...a           nudge cook     you 77, Pip 77  Pip nudged Mum. You were heard.
    10    aaa.           .aaa           you 77, Pip 77
    11    ...b           ....           you 85, Pip 77  Pip nudged Dad. You were heard.
    12    aaa.           .aaa           you 85, Pip 77
    13    ...b           ....           you 93, Pip 85  Pip nudged Dad. You were heard.
    14    aaa.           .aaa           you 93, Pip 85
    15    ...b           ....           you 102, Pip 85  Pip nudged Dad. You were heard.
    16    aaa.           .aaa           you 102, Pip 85
    17    ...b           nudge cook     you 113, Pip 93  Pip nudged Dad. You were heard.
    18    aaa.           nudge mum      you 113, Pip 93
    19    ...b           nudge rover    you 118, Pip 102  Pip nudged Dad. You were heard.
    20    aaa.           .aaa           you 118, Pip 102
    21    ...b           ....           you 129, Pip 113  Pip nudged Dad. You were heard.
    22    aaa.           .aaa           you 129, Pip 113
    23    ...b           ....           you 138, Pip 121  Pip nudged Dad. You were heard.
    24    ....           nudge mum      you 138, Pip 121
    25    ....           ....           you 138, Pip 121
    26    ....           nudge mum      you 138, Pip 121
    27    ....           nudge rover    you 150, Pip 121
    28    ....           nudge rover    you 150, Pip 121
    29    ....           .bbb           you 157, Pip 121
    30    ....           aaa.           you 157, Pip 121
    31    ....           nudge cook     you 165, Pip 121
    Your lead fell most on turn 6, by 12.
    What now? (recap, undo, retry N, or quit)
    """
}
