Night 1
  c2  f2
c4* c1  c3
  f1  c0
    c1

Night 2
c4  f3  c0
  c2  f2
f2* f1  f2

Night 3
    g1
  g3  g4
g2  c1  c4*
  c3  g3
    g2

Night 4
    c2  g0
  c1  c3* g3
g4  c1  c2  g2

Night 5
f2  c3  f3  f2
  c1  f1  f1
    g2* f0

Night 6
  c4  c4
g0  g3  f2
  f3* g1
    g1

Night 7
g2  g4  f2
  g1  f1
f2  g0  f3*

Night 8
    g2
  f3* f1
c4  f2  c2
  c1  c1
    c1

Night 9
    c2  c2
  f1  c0  g1*
f1  g4  c1  f2

Night 10
f3  g4  f3  c2
  g1  f2  g3
    c2* f1

Night 11
  f2  c2
f2  c1  f0*
  g3  c1
    g1

Night 12
c3  f1  g4
  c1* g2
c2  g1  c1

Night 13
    f2
  f1  f0
g2* f1  g1
  f1  c3
    c2

Night 14
    c2  g4
  c0  c1  f2
f1* c1  f1  f3

Night 15
f1  g4  f1  g4
  f0* c2  g2
    c1  g1

Night 16
  f1  g4
f2  g2  f2
  g1  f1
    c3*

Night 17
f1  c3  g4
  g0  g2
c2* g2  g4

Night 18
    f1
  f1  g4
g1  g2  c0*
  g2  g1
    g2

Night 19
    f2  f2
  c3  f2  f1
g3* c2  g3  f1

Night 20
g4  f2  g2  g4
  g1  c2  c1
    f1* c1

Night 21
  f3  f2
f2  c3  g2
  g1* c2
    c2

Night 22
c4  f1  f3
  c3  c0
c3  g1* f1

Night 23
    g3
  c1  c3
c2  g2  g4*
  c0  c2
    c2

Night 24
    g0  c2
  g4  g3  c1
g1  g2  f2* c1

Night 25
c2  c0  f2  g4
  g4* f1  g2
    f1  g2

Night 26
      g4
    c4* c2
  f3  c2  c1
f2  g2  c0  f3

Night 27
  f2  c2  g3
f1  c2  g2  g2
  f0  f1* g2

Night 28
  f3  c2
g1* c1  c2
  c1  c0
c1  f0  g4

Night 29
g3  c4  g3  c1
  f2  c2  c0
g2  g2* c1  c0

Night 30
    c0
  g4  c2
g2  g1* c1
  f2  c1
f1  c0  c1

Night 31
      g4
    f3  f2
  f1  f3  f2
f2  g1  g3  c3*

Night 32
  f1  c2  g3
c2  c2  g2  f0
  c2* c0  g1

Night 33
  g4  c3
g2  c0  c2
  g2  f2
f2* f0  c2

Night 34
f2  g4  c0  c4
  g1  f3* g0
g2  g4  f2  g1

Night 35
    g4
  g2  f1
g2  c3  f1
  c1  f0
c1  c2  c2*

Night 36
      c4
    c1  c3
  f3  g0  c3
f3  f2  f2* c0

Night 37
  c2  f1  g3
c1  g2  g2  g2
  c1  g3  c1*

Night 38
  g0  g4
g4  g1  c0
  g2  c2
g2  c3* c1

Night 39
c4  g4  f2  f2
  c1  g2  g0*
c2  c2  g2  f2

Night 40
    c2
  f2  c3
c2* c2  f2
  c1  f1
c2  c1  f1

Night 41
      c1
    g3  f1*
  f2  g2  g4
f2  g1  f3  c1

Night 42
  g4  f3  c4
g2  f0* g0  f1
  f3  c3  f1

Night 43
  g2  g3
g3  f1* g2
  f3  g1
g0  f1  c2

Night 44
c2  f1  c2  f1
  c1  g1  f0*
c1  c4  g1  f0

Night 45
    f3
  c0  g1
g3  g1  c4
  c0  c2
c3* c2  g1

Night 46
      f3
    f1  f2
  c3* g2  f2
f1  c2  f1  f2

Night 47
  c2  g4  c2
c1  g1  g3  c4
  c1  g1  f3*

Night 48
  c1  c4
g3  g0  f2
  g0  g4*
f3  c3  f1

Night 49
c2  f3  c2  g3
  f1  f3  g2
f2  f0  g2  c2*

Night 50
    f3
  g2  c2
g1  c0  f2
  c1  f1
g1* f0  c4
