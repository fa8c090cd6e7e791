// The code that a link carries: a whole finished dinner, in letters that no messenger will change.
import codec
import json
import ./design { Design }
import ./finishing { is_finished }

pub fn code_of(dinner: Design) -> Text { codec.base64_url(json.encode(dinner)) }

pub fn read_code(code: Str) -> Design? {
  claim if result is some(dinner) { is_finished(dinner) }

  bytes = try codec.from_base64_exact(code, codec.base64_url_safe)
  dinner = try json.try_decode<Design>(try bytes.utf8())
  if is_finished(dinner) { dinner } else { none }
}

pub proof fn a_code_gives_just_its_dinner(dinner: Design) {
  claim if is_finished(dinner) returns true
      and code_of(dinner) returns code
      and read_code(code) returns received {
    received == dinner
  }
}
