// Short ways for tests to write values.
import ./fraction { Fraction }

pub fn share(text: Str) -> Fraction { fraction.read_share(text) else panic("{text} isn't a share") }
