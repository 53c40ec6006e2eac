// What a series of a result holds at one moment.
import ./timeline { Finite }

pub type Value =
  | known(Finite)
  | missing    // There were no samples to work from.
  | undefined  // There were samples, but the result isn't a finite number.

pub fn Value.of(number: F64) -> Value {
  if number.is_finite() { :known(number) } else { :undefined }
}
