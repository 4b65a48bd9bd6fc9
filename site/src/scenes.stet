// The program: three acts of six towers each.
import ./performance { Performance }
import ./sketch { sketch }
import ./tower { Tower }

// `par` is the fewest breaths that clear the tower. Players' results are saved by `title`, so a
// scene that's renamed has to go on finding them under the old one (career.tests).
pub data Scene { title: Text, advice: Text, par: Int, tower: Tower, is_on_tour: Bool = false }

pub const scenes: List<Scene> = [
  Scene {
    title: "Warming Up",
    advice: "Shatter every glass but the conductor’s, in the bow tie. Fuller glasses ring lower. Try singing E5.",
    par: 1,
    tower: sketch("""
          g2
        g1  c3
      c3  c1  f1*
      """),
  },
  Scene {
    title: "First Things First",
    advice: "Order matters. Tap a glass to hear it, and to see where its drink would go.",
    par: 2,
    tower: sketch("""
          g3
        g2  f2
      c1* g0  f1
      """),
  },
  Scene {
    title: "The Maestro’s Note",
    advice: "The conductor’s glass shares a note with another. Top his up before you sing it.",
    par: 3,
    tower: sketch("""
          c2
        c1  g3
      f1  c0  f1*
      """),
  },
  Scene {
    title: "Out of Reach",
    advice: "An empty flute rings too high, even for her. Pour it a drink.",
    par: 3,
    tower: sketch("""
        f2  c1*
      f1  c3  g4
        f0  g2
      """),
  },
  Scene {
    title: "My Cup Runneth Over",
    advice: "A full glass can’t ring any lower. It passes the rest on down.",
    par: 3,
    tower: sketch("""
          g4
        f1  g2
      f2  f3  c2
        g3  c3*
      """),
  },
  Scene {
    title: "Basso Profondo",
    advice: "A full goblet sinks below her range for good. Break it before it fills.",
    par: 3,
    tower: sketch("""
            c3
          c2  g3
        c2  f1* g2
      f2  c1  g4  g2
      """),
  },
  Scene {
    title: "The Diamond",
    advice: "A note may be worth singing twice.",
    par: 4,
    tower: sketch("""
          g3
        f2  g1
      f3* c1  g2
        f1  c2
          c1
      """),
  },
  Scene {
    title: "Top Heavy",
    advice: "Everything runs to the middle, and the maestro is in the way.",
    par: 4,
    tower: sketch("""
      f1  c3  g3  g4
        c2  g2  g2
          c0  f2*
            f0
      """),
  },
  Scene {
    title: "Duet",
    advice: "Two towers, and one voice. Make each breath count on both sides.",
    par: 4,
    tower: sketch("""
        f2          c2
      f1  g3      g4  c1
        f0          g2
      f1  g1      c2* g2
      """),
  },
  Scene {
    title: "The Hourglass",
    advice: "The maestro won’t mind a full goblet, as long as it’s in one piece.",
    par: 3,
    tower: sketch("""
      c3  c3  g4  f2
        f2  g1  g1
          f1  g2
        f1  g4* g2
      c1  f1  c2  g0
      """),
  },
  Scene {
    title: "Brindisi",
    advice: "A drinking song. Raise the top glass first.",
    par: 4,
    tower: sketch("""
              g3
            g2  c2
          f0  g1  f3
        f1  g1  c1  f2
      c1  c2* g1  c1  c3
      """),
  },
  Scene {
    title: "The Wine Rack",
    advice: "Nothing here is as safe as it looks.",
    par: 5,
    tower: sketch("""
        g1  g3  f2
      c2* g2  f1  f0
        c1  f1  c2
      c2  f1  g4  g2
      """),
  },
  Scene {
    title: "Coloratura",
    advice: "Long runs, from the top to the bottom.",
    par: 4,
    tower: sketch("""
        c2  c3
      f1  c0  g3
        c1  g4*
      c1  g3  f2
        g1  f0
      f2  g2  f1
      """),
  },
  Scene {
    title: "The Crown",
    advice: "Three points to start from, and only one is right.",
    par: 5,
    tower: sketch("""
      g3      g1      c2
        g2  g4  c3  c1
      c2  f2  c1  g3  c1
        f3* f0  c1  g2
      """),
  },
  Scene {
    title: "The Chandelier",
    advice: "Every opera house must lose one eventually.",
    par: 5,
    tower: sketch("""
              c4
            f0  c2
      g3  f1  c2  f2  g4
        g1* g4  c1  f1
          g2  c1  f1
      """),
  },
  Scene {
    title: "Triumphal Arch",
    advice: "Six breaths, and none to waste.",
    par: 6,
    tower: sketch("""
            g4  g2
          g3  f2  f1
        g2  c1* f0  f0
      g2              c1
        g1          f0
      g1  c2      f1  c3
      """),
  },
  Scene {
    title: "The Mad Scene",
    advice: "Twenty glasses. Two breaths. She has been waiting all night for this.",
    par: 2,
    tower: sketch("""
                g2
              f2  g1
            f1  f1  c3
          g3* f0  c2  c2
        g2  f1  c1  c3  g2
      g2  f1  g1  f2  c1  c3
      """),
  },
  Scene {
    title: "Bring Down the House",
    advice: "It isn’t over until she sings.",
    par: 6,
    tower: sketch("""
                c2
              c1  f1
            c1  f2  g2
          c1  g2  g1  g4
        c1  f0  f2  g3  g2
      c1  f0  f1  g1  g1  c2*
      """),
  },
]

// The audience throws three roses for par, two for one breath more, and one for any other win.
pub fn Scene.roses_for(self, breaths: Int) -> Int {
  claim result == if breaths <= @par { 3 } else if breaths == @par + 1 { 2 } else { 1 }

  (3 - (breaths - @par)).clamp(1, 3)
}

// The breaths that a win is judged and saved by. On tour, one after a hint counts as over par.
pub fn Scene.breaths_counted(self, win: Performance) -> Int {
  // The hint costs the third rose and nothing more, and it's free unless she's on tour.
  spec unaided = @roses_for(win.aria.size)
  claim @roses_for(result)
    == if @is_on_tour and win.is_prompted { min(unaided, 2) } else { unaided }

  if @is_on_tour and win.is_prompted { max(win.aria.size, @par + 1) } else { win.aria.size }
}
