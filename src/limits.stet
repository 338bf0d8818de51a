// The two numbers that a teacher sets for a class.

pub type ClassSize = Int where 2 <= it <= 100, "Choose a size from 2 to 100."
pub type Imbalance = Int where 0 <= it <= 100, "Choose an imbalance from 0 to 100."

// `max_imbalance` is how many more of one part than of the other the teacher can manage.
pub data Limits { size: ClassSize = 16, max_imbalance: Imbalance = 2 }
