fn hex(block: Block) -> Text { block.map(word => word.hex(16)).join(" ") }

// These three come with the authors' own library, Random123.
test "Philox gives its published answers" {
  expect hex(scramble([0, 0], [0, 0, 0, 0]))
    == "16554d9eca36314c db20fe9d672d0fdc d7e772cee186176b 7e68b68aec7ba23b"

  ones = u64.max_value()
  expect hex(scramble([ones, ones], [ones, ones, ones, ones]))
    == "87b092c3013fe90b 438c3c67be8d0224 9cc7d7c69cd777b6 a09caebf594f0ba0"

  key: Key = [0x4528_21e6_38d0_1377, 0xbe54_66cf_34e9_0c6c]
  counter: Block = [
    0x243f_6a88_85a3_08d3, 0x1319_8a2e_0370_7344, 0xa409_3822_299f_31d0, 0x082e_fa98_ec4e_6c89,
  ]

  expect hex(scramble(key, counter))
    == "a528f45403e61d95 38c72dbd566e9788 a5a1610e72fd18b5 57bd43b5e52b7fe6"
}

// Of 256 bits, 128 change on average, and 64 is eight standard deviations from that.
test "one bit of the key or the counter changes about half of the output" (
  key: Key,
  counter: Block,
) {
  original = scramble(key, counter)
  for bit in 0..384 {
    var other_key = key, other_counter = counter
    mask = u64(1) << (bit % 64)
    if bit < 256 { other_counter[bit / 64] ^= mask } else { other_key[bit / 64 - 4] ^= mask }

    var changed = 0
    for i, word in scramble(other_key, other_counter) {
      changed += (word ^ original[i]).count_ones()
    }

    expect 64 < changed < 192
  }
}

test "every lane gives what a single scramble does" (key: Key, number: u64, first: u64) {
  var chosen = [[u64(0); group_size]; 4], in_lanes = copy chosen, singly = copy chosen
  scramble_group(key, number, first, edit chosen)
  scramble_in_lanes(Schedule.new(key, number), first, edit in_lanes)
  scramble_singly(key, number, first, edit singly)
  expect chosen == singly and in_lanes == singly
  for k in 0..group_size {
    expect [singly[0][k], singly[1][k], singly[2][k], singly[3][k]]
      == scramble(key, [number, first +% u64(k), 0, 0])
  }
}

test "a product by halves carries properly" {
  x = each(u64(0), 1, low_half, 1 << 32, ~low_half, u64.max_value())
  m = each(multipliers[0], multipliers[1], u64.max_value())
  expect multiply(x, m) == (x.mul_high(m), x *% m)
}
