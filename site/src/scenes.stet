// The eighteen scenes, in three acts of six.
import ./puzzle { Puzzle }
import ./sketch { sketch }

// A scene's billing is its index here, which is one less than the number in its address.
pub const scenes: List<Puzzle> = [
  Puzzle {
    billing: :scene(0),
    title: "Warming Up",
    advice: "Shatter every glass but the conductor’s, in the bow tie. Fuller glasses ring lower. Try singing E5.",
    par: 1,
    tower: sketch("""
          g2
        g1  c3
      c3  c1  f1*
      """),
  },
  Puzzle {
    billing: :scene(1),
    title: "First Things First",
    advice: "Order matters. Tap a glass to hear it, and to see where its drink would go.",
    par: 2,
    tower: sketch("""
          g3
        g2  f2
      c1* g0  f1
      """),
  },
  Puzzle {
    billing: :scene(2),
    title: "The Maestro’s Note",
    advice: "The conductor’s glass shares a note with another. Top his up before you sing it.",
    par: 3,
    tower: sketch("""
          c2
        c1  g3
      f1  c0  f1*
      """),
  },
  Puzzle {
    billing: :scene(3),
    title: "Out of Reach",
    advice: "An empty flute rings too high, even for her. Pour it a drink.",
    par: 3,
    tower: sketch("""
        f2  c1*
      f1  c3  g4
        f0  g2
      """),
  },
  Puzzle {
    billing: :scene(4),
    title: "My Cup Runneth Over",
    advice: "A full glass can’t ring any lower. It passes the rest on down.",
    par: 3,
    tower: sketch("""
          g4
        f1  g2
      f2  f3  c2
        g3  c3*
      """),
  },
  Puzzle {
    billing: :scene(5),
    title: "Basso Profondo",
    advice: "A full goblet sinks below her range for good. Break it before it fills.",
    par: 3,
    tower: sketch("""
            c3
          c2  g3
        c2  f1* g2
      f2  c1  g4  g2
      """),
  },
  Puzzle {
    billing: :scene(6),
    title: "The Diamond",
    advice: "A note may be worth singing twice.",
    par: 4,
    tower: sketch("""
          g3
        f2  g1
      f3* c1  g2
        f1  c2
          c1
      """),
  },
  Puzzle {
    billing: :scene(7),
    title: "Top Heavy",
    advice: "Everything runs to the middle, and the maestro is in the way.",
    par: 4,
    tower: sketch("""
      f1  c3  g3  g4
        c2  g2  g2
          c0  f2*
            f0
      """),
  },
  Puzzle {
    billing: :scene(8),
    title: "Duet",
    advice: "Two towers, and one voice. Make each breath count on both sides.",
    par: 4,
    tower: sketch("""
        f2          c2
      f1  g3      g4  c1
        f0          g2
      f1  g1      c2* g2
      """),
  },
  Puzzle {
    billing: :scene(9),
    title: "The Hourglass",
    advice: "The maestro won’t mind a full goblet, as long as it’s in one piece.",
    par: 3,
    tower: sketch("""
      c3  c3  g4  f2
        f2  g1  g1
          f1  g2
        f1  g4* g2
      c1  f1  c2  g0
      """),
  },
  Puzzle {
    billing: :scene(10),
    title: "Brindisi",
    advice: "A drinking song. Raise the top glass first.",
    par: 4,
    tower: sketch("""
              g3
            g2  c2
          f0  g1  f3
        f1  g1  c1  f2
      c1  c2* g1  c1  c3
      """),
  },
  Puzzle {
    billing: :scene(11),
    title: "The Wine Rack",
    advice: "Nothing here is as safe as it looks.",
    par: 5,
    tower: sketch("""
        g1  g3  f2
      c2* g2  f1  f0
        c1  f1  c2
      c2  f1  g4  g2
      """),
  },
  Puzzle {
    billing: :scene(12),
    title: "Coloratura",
    advice: "Long runs, from the top to the bottom.",
    par: 4,
    tower: sketch("""
        c2  c3
      f1  c0  g3
        c1  g4*
      c1  g3  f2
        g1  f0
      f2  g2  f1
      """),
  },
  Puzzle {
    billing: :scene(13),
    title: "The Crown",
    advice: "Three points to start from, and only one is right.",
    par: 5,
    tower: sketch("""
      g3      g1      c2
        g2  g4  c3  c1
      c2  f2  c1  g3  c1
        f3* f0  c1  g2
      """),
  },
  Puzzle {
    billing: :scene(14),
    title: "The Chandelier",
    advice: "Every opera house must lose one eventually.",
    par: 5,
    tower: sketch("""
              c4
            f0  c2
      g3  f1  c2  f2  g4
        g1* g4  c1  f1
          g2  c1  f1
      """),
  },
  Puzzle {
    billing: :scene(15),
    title: "Triumphal Arch",
    advice: "Six breaths, and none to waste.",
    par: 6,
    tower: sketch("""
            g4  g2
          g3  f2  f1
        g2  c1* f0  f0
      g2              c1
        g1          f0
      g1  c2      f1  c3
      """),
  },
  Puzzle {
    billing: :scene(16),
    title: "The Mad Scene",
    advice: "Twenty glasses. Two breaths. She has been waiting all night for this.",
    par: 2,
    tower: sketch("""
                g2
              f2  g1
            f1  f1  c3
          g3* f0  c2  c2
        g2  f1  c1  c3  g2
      g2  f1  g1  f2  c1  c3
      """),
  },
  Puzzle {
    billing: :scene(17),
    title: "Bring Down the House",
    advice: "It isn’t over until she sings.",
    par: 6,
    tower: sketch("""
                c2
              c1  f1
            c1  f2  g2
          c1  g2  g1  g4
        c1  f0  f2  g3  g2
      c1  f0  f1  g1  g1  c2*
      """),
  },
]
