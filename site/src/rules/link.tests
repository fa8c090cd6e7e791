import ./helpers { beans_on_toast, finished_from }

test "any finished dinner is read back from its code, whatever its title" (seed: u32, title: Text) {
  set_time_limit(120s)
  dinner = Design { ..finished_from(seed), title: "x{title.first_bytes(39)}" }
  expect read_code(code_of(dinner)) == dinner
}

test "a code that's cut off anywhere holds no dinner" {
  code = code_of(beans_on_toast())
  for size in 0..code.size { expect read_code(code[..size]) is none }
}
