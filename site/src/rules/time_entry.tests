fn hundredths(text: Str, decimal_mark: Str) -> Int? { read_entry(text, decimal_mark).time?.units }

test hundredths {
  "12.345", "."                 => 1235
  " 7 ", "."                    => 700
  "1.00499999999999999999", "." => 100
  "1.2345e1", "."               => 1235
  "-0.004", "."                 => 0
  "1,234.565", "."              => 123_457
  "12,5", "."                   => none
  "0,500", "."                  => none
  "1,234", ","                  => 123
  "12.345", ","                 => 1235
  "１２．５", "."               => 1250
  "١٢٫٥", "."                   => 1250
}

test "text that isn't a time is refused, but a blank isn't" {
  expect read_entry(each("-1", "10000", "9999.995", "1e400", "NaN", "fast", "."), ".").is_refused()
  expect not read_entry(" ", ".").is_refused() and hundredths(" ", ".") is none
}

test "every thousandth goes to its nearest hundredth, whatever digits follow" {
  (whole, more) = (each(0, 1, 12, 4095, 9998), each("", "0", "99999999999999999999"))
  for part in 0..1000 {
    expect hundredths("{whole}.{part.zero_pad(3)}{more}", ".") == whole * 100 + (part + 5) / 10
  }
}
