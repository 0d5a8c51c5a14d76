expect parse("status\r\n") == :status
expect parse(" attach  9223372036854775807") == :numbered(Int.max_value(), :attach)

test "a cue gives surge, sway, heave, roll, pitch and yaw in that order" {
  request = Axes { surge: 1.0, sway: -2.5, heave: 0.03, roll: 4.0, pitch: 1e4, yaw: -1e4 }
  expect parse("cue 3 1 -2.5 3e-2 +4 10000 -10000") == :numbered(3, :cue(request))
}

test "a mistake is named" {
  expect parse(each("status 1", "attach", "cue 1 0 0 0", "cue 1 0 0 0 0 0 0 0")) fails :word_count
  expect parse("detach {each("0", "-1", "1.5", "9223372036854775808")}") fails :bad_sequence
  expect parse("cue 1 0 0 0 0 0 {each("nan", "inf", "1e999", "-10000.1")}") fails :bad_acceleration
}

test "no datagram makes the parser panic" (verb: Bool, bytes: List<u8>) {
  _ = parse(concat([if verb { "cue 1 0 0 0 0 0 " } else { "" }, bytes])) catch _ { return }
}
