// The three tours, whose towers are in nights.stet.

pub const nights_per_tour = 50

pub type Night = Int where 1 <= it <= nights_per_tour

pub table Tour | title: Str      | par: Int {
  provinces    | "The Provinces" | 3
  capitals     | "The Capitals"  | 4
  world        | "The World"     | 5
}

// Addresses count the tours from 1.
pub fn Tour.number(self) -> Int { Int(self) + 1 }

pub fn Tour.parse(text: Str) -> Tour? {
  number = try text.to_int()
  Tour.all.first_where(tour => tour.number() == number)
}
