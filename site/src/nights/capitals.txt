Night 1
    c2  c4
  g4  g0  f1*
g0  c1  f2  g4
  c2  f1  g2

Night 2
  c4  g4
c2  g1  f3
  c2  f2
c1* f2  g0
  g0  g1

Night 3
c3  g4  c2
  g1  g1
g2  g2  g0
  g1  g2
g2  g3  f2*

Night 4
      f2
    g2  f1
  f0* c3  f3
f2  c2  c0  f3
  f3  c2  g3

Night 5
  c4  c2  c4
c0* c0  c1  c3
  c2  c1  f3
g1  g3  c1  f2

Night 6
    g2  g3
  c3  g0  f2
g4  c3  c0  f1
  f2* c2  g1

Night 7
  c3  c3
g2  f1* c4
  g1  g4
c3  g3  g2
  c2  c2

Night 8
c3  f3  g1
  f0  c3*
f0  c1  c2
  f1  f3
f1  f2  g4

Night 9
      c4
    g4  c2
  c3  g2  f0
c1  g2  g4  g3*
  f1  g0  f3

Night 10
  c2  c0  g4
f1  c1  c4* f1
  f2  c1  g3
f1  f1  c1  c0

Night 11
    g4  f2
  g3  f1  g2*
c3  f0  g1  g1
  c2  f1  g1

Night 12
  f2  g3
c3  g1  g3
  c2  c0*
c1  c1  g4
  c0  g2

Night 13
g1  c2  f2
  c1  g2
c0  c2  g2
  c0  f1
g2* c3  f1

Night 14
      g2
    f1  g1
  g0  c3  c2
g2  c1  g4  f1*
  c1  c2  g2

Night 15
  c4  c3  c1
g1* g0  c2  f3
  c3  g4  f1
c2  c4  g1  c1

Night 16
    c2  c4
  f2  g0  g3
c3  f1  c2  f1
  f0* c2  g2

Night 17
  g0  f2
f1  c1  g4
  c1  g2
g3  g2  g3*
  g4  g2

Night 18
c3  c4  f1
  c1  g3*
c2  g0  c4
  c2  g4
c1  f1  c0

Night 19
      c1
    c3  c1
  g1  c2  g3
g4  c1  f0  f2
  g2* c1  g4

Night 20
  c3  g2  g4
g4* c2  f1  f2
  c1  g2  f0
f1  c1  f1  f1

Night 21
    f2  c3
  c4* c2  f1
g1  c2  g3  c0
  c2  g2  g4

Night 22
  c3  f2
g2* f1  c2
  f2  f1
g3  f0  c1
  g3  g2

Night 23
f1  g2  f3
  f2  g1
g3  g1  f3
  g1  c3
f1* c2  c4

Night 24
      c3
    f1  c4
  f2  c2  f2
f3* c2  c1  f1
  g4  c0  c0

Night 25
  f2  g3  c3
g3  g2  c2  f3*
  g1  f0  c1
g1  g3  f0  c1

Night 26
      g2  g4
    c3  f2  f2
  c2  f1  g2  f1*
c2  f0  g3  g4  f1

Night 27
    g1  c3
  g4  c1  c2
c1  c4* f0  f1
  f1  g2  c2
    g2  c0

Night 28
        g2
      c3  g3
    c2  g1  g3
  g2  g0  g0* f2
f2  c2  g0  f1  c3

Night 29
      g2
    g0  f3
  c3  f2  g3
f1* f0  g1  g4
  f1  c3  g1
    c3  c0

Night 30
c3  g3  c4  c0
  g2  c0  c2
    g1  c3
  g1  g1  c3
c1  g1* g1  c2

Night 31
      g4  f3
    g2  c2  f2
  g2  g0  g1  c2
f2  g2  c0* f2  f1

Night 32
    f2  g4
  f1  c0  g3*
f1  f1  c1  g1
  f0  g4  g1
    g2  c3

Night 33
        g3
      c4  f3
    f0  c2  g3
  f1  g2  c0  f3
c0  g2  c1  g1  f1*

Night 34
      f3
    c3  f2
  g0  f1  f1
c1  f1  c4* f2
  c1  g3  f1
    c0  g2

Night 35
c2  c3  g3  g1
  c1  c1  g3
    c0  g1
  c1  g4  f1*
g0  c2  g2  c1

Night 36
      c4  g3
    g0  g4  g3
  g1  f1  f1  g2
c3  c0* g3  f1  g2

Night 37
    g1  c1
  g2  g3  c3
g1  c0  f1  g3
  g3* c0  f1
    c3  f1

Night 38
        c2
      c3  f3
    c2  f3  c4
  c2  c3* f2  c3
c2  c2  f2  f1  g0

Night 39
      f2
    c2  f1
  g1  c0  c3*
f2  g4  g1  g2
  g1  f1  c3
    f1  c2

Night 40
c2  g2  c2  c4
  c0  c3  g2
    c2  f1
  g3  c2  f1
g2  f1* f0  c1

Night 41
      g4  c3
    g2  c0  f3
  g2  f0  g3  f2
g1  g2  g1* f3  g3

Night 42
    g1  f2
  g4  f2  c4
c1  f1  g0  f0
  f1  c3  f1
    c3  g3*

Night 43
        c3
      g0  c2
    g4  c0  c2
  c0  g3  f1* c2
c1  g2  f1  c1  g3

Night 44
      g3
    g0  g2
  f3* g4  g4
g1  g2  g1  c0
  g2  g4  c1
    g0  c2

Night 45
c4  g4  f2  g4
  c3  g3  f1
    f0  f1
  c4  c3  f1
c1  c4  f0  c2*

Night 46
      g4  c3
    g2  c2  c3
  g2  c2  g3  f1
c3  f1* c0  g3  g4

Night 47
    c4  c4
  f3* c1  c1
g4  g4  c2  g1
  g0  g3  c2
    g1  g1

Night 48
        f1
      c3  c2
    g3  c2  c1
  g0  c1  f2* c1
f1  g0  c2  c1  f1

Night 49
      f2
    f1  f1
  g4  g3  f3*
g1  g1  g2  g1
  g4  g0  f0
    g0  g3

Night 50
c0  c4  f2  g3
  f3  g3* g2
    f1  g2
  c1  f0  c4
g1  f1  g1  g3
