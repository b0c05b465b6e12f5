test "saved rejections read back, whatever their names" (pairs: List<(Text, Text)>) {
  var saved: List<u8>? = none
  for pair in pairs { saved = with_rejection(saved, pair) }
  expect decode_rejections(saved).pairs == Set.of(pairs)
}
