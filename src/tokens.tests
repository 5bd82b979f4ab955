import ./samples { start }

test "a token works for at least ten minutes, and at most twenty" {
  tokens = Tokens(start)
  issued = start + each(0s, 5m, 10m - 1ms, 10m, 1000h)
  token = tokens.issue(:v4(1), issued)
  expect tokens.is_valid(token, :v4(1), issued) and tokens.is_valid(token, :v4(1), issued + 10m)
  expect not tokens.is_valid(token, :v4(1), issued + 20m)
}

test "a token is no use at another address, or to another tracker" {
  tokens = Tokens(start)
  token = tokens.issue(:v4(1), start)
  expect not tokens.is_valid(token, each(Addr.v4(2), Addr.v6(0, 1)), start)
  expect not Tokens(start).is_valid(token, :v4(1), start)
}

test "every bit of an address goes into its token" (high: u64, low: u64, short: u32) {
  tokens = Tokens(start)
  bit = each(0..64)
  token = tokens.issue(:v6(high, low), start)
  expect not tokens.is_valid(token, :v6(high ^ (u64(1) << bit), low), start)
  expect not tokens.is_valid(token, :v6(high, low ^ (u64(1) << bit)), start)
  expect not tokens.is_valid(
    tokens.issue(:v4(short), start),
    :v4(short ^ (u32(1) << (bit % 32))),
    start,
  )
}

test "the key is 16 random bytes" {
  key = List.filled_by(16, at => u8(at + 1))
  Random.bytes.answer_next(key)
  expect Tokens(start).secret[..] == key[..]
}
