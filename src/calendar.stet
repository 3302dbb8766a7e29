// Time in the cave, which is counted in months since the olm hatched.

pub const year = 12
pub const decade = 10 * year
pub const lifespan = 100 * year

pub type Month = Int where 0 <= it <= lifespan
