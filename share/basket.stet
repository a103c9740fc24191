// What a shopper tried to buy.
import time { Date }
import ./terms { Amount, Kinds }

pub type Total = Amount where it > 0, "Enter a total from 0.01 to 1,000,000."
pub type Contents = Kinds where not it.is_empty(), "Tick at least one kind of goods."

pub data Basket { date: Date, total: Total, goods: Contents }
