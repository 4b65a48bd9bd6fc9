// The drawings of roses. puzzle.stet says how many a win earns.
import ./puzzle { most_roses }

pub view Rose() {
  <svg class="rose" viewBox="0 0 24 36" aria-hidden="true">
    <path
      class="stalk"
      d="M12 18 Q10 27 13 35 M11 27 Q4 28 2 21 Q9 21 11 27 M12 30 Q20 30 22 23 Q14 23 12 30"
    />
    <path class="bloom" d="M3 7 Q4 1 10 2 Q14 -1 18 3 Q23 4 21 10 Q21 19 12 20 Q3 19 3 7 Z"/>
    <path
      class="petals"
      d="M3 8 Q12 9 15 19 M21 9 Q15 9 11 12 M8 8 Q7 4 12 4 Q18 5 14 8 Q11 8 12 6"
    />
  </svg>
}

pub view Roses(count: Int) {
  <span class="roses" role="img" aria-label="{count} of {most_roses} roses">
    for i in 0..most_roses { <span class.missed={i >= count}><Rose/></span> }
  </span>
}
