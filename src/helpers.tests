// Short ways for tests to write values.
import time
import ./fraction { Fraction }

pub fn share(text: Str) -> Fraction { fraction.read_share(text) else panic("{text} isn't a share") }

pub fn date(text: Str) -> time.Date { time.Date.parse(text) else panic("{text} isn't a date") }
