import time { Date }
import ./calendar { InputDate }

pub fn date(text: Str) -> InputDate {
  InputDate.of(Date.parse(text) else panic("not a date")) else panic("out of range")
}
