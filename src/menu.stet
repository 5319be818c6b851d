// The dishes. `popularity` is how many plates in a hundred are of that dish on an ordinary day, and
// `cost` is what the ingredients of one plate cost, in yen.
pub table Dish | popularity: Int | life_minutes: Int | cost: Int {
  salmon       | 20              | 30                | 60
  tuna         | 17              | 30                | 80
  yellowtail   | 12              | 30                | 70
  shrimp       | 11              | 40                | 45
  squid        | 8               | 30                | 40
  eel          | 8               | 45                | 90
  battera      | 7               | 50                | 50
  tamago       | 7               | 60                | 20
  inari        | 5               | 60                | 20
  cucumber     | 5               | 45                | 15
}

pub const dish_count = 10

// One value for each dish, at the index `Int(dish)`.
pub type ByDish<T> = [T; dish_count]

pub fn Dish.life_seconds(self) -> Int { @life_minutes * 60 }

expect Dish.all.size == dish_count
expect Dish.all.sum(dish => dish.popularity) == 100
