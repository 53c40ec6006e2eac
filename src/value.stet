// What a series of a result holds at one moment.
import ./timeline { Finite }

pub type Value = known(Finite) | missing
