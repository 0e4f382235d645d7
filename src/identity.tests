test leading_zeros {
  "007"   => 2
  "-00.5" => 1
  "000"   => 2
  "0.05"  => 0
  "100"   => 0
}

test is_plain_integer {
  "007"  => true
  "-070" => true
  "00"   => true
  "-00"  => false
  "+7"   => false
  "7."   => false
  "7e0"  => false
}
