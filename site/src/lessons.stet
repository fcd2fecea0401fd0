// The examples in the help. Each is played by the real rules, so its picture can't go out of date.
import ./rules/passage { Passage }
import ./rules/sketch { sea_from }
import ./rules/wind { Wind }

pub data Lesson { key title: Text, words: Text, sketch: Text }

pub fn Lesson.passage(self) -> Passage {
  Passage(sea_from(@sketch), Wind { heading: :east, force: :breeze })
}

// A picture shows eight columns, so a rival that has no part in one waits beyond them.
pub const lessons: List<Lesson> = [
  Lesson {
    title: "Your shape is your sail",
    words: "Count the lanes of wind that your raft covers. A gale pushes you that many cells, "
      + "a breeze one fewer, and light air two fewer. Every fifth wind blows you back, so go narrow for it.",
    sketch: """
      . p . . . . . . . . R
       . P . . . . . . . .
      . . p . . . . . . .
       . p . . . . . . . .
      """,
  },
  Lesson {
    title: "It's your rudder too",
    words: "With at least two more lanes on one side of your snail than on the other, your first step "
      + "veers to that side. That's also the way off a rock.",
    sketch: """
      . P . # . . . . . . R
       . p . . . . . . . .
      . p . . . . . . . .
       . . . . . . . . . .
      """,
  },
  Lesson {
    title: "Reefs pinch",
    words: "Bubbles that hit coral or sand break loose, with any that hung from them. Either raft can "
      + "touch them to collect them. If it's your snail's own lane that hits, you run aground.",
    sketch: """
      . p # . . . . . . . R
       . p . . . . . . . .
      . P . . . o . . . .
       . p . . . . . . . .
      """,
  },
  Lesson {
    title: "The bigger raft shoves",
    words: "A raft with more bubbles pushes the other along, even against coral. Otherwise it's blocked. "
      + "Rafts that are hooked, each in the other's way, go together if both are blown that way or the "
      + "bigger one shoves, unless coral or sand jams either. "
      + "You can only add bubbles until you have six, so steal the rest.",
    sketch: """
      . . . . . . . . . .
       . p . . . . . . . .
      p P r R . . . . . .
       . p . . . . . . . .
      """,
  },
]
