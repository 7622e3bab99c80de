// How much of a lot a response asks for, and how much it gets.
import ./items { Quantity }
import ./money { Amount }

pub data Want { quantity: Quantity, takes_fewer: Bool }

// What one release gives, and the money that it saves or recovers.
pub data Portion { quantity: Quantity, amount: Amount }
