import ./samples { start }

test "a token works for at least ten minutes, and at most twenty" {
  tokens = Tokens(start)
  issued = start + each(0s, 5m, 10m - 1ms, 10m, 1000h)
  token = tokens.issue(:v4(1), issued)
  expect tokens.is_valid(token, :v4(1), issued) and tokens.is_valid(token, :v4(1), issued + 10m)
  expect not tokens.is_valid(token, :v4(1), issued + 20m)
}

test "a token is no use at another address, or to another tracker" {
  tokens = Tokens(start)
  token = tokens.issue(:v4(1), start)
  expect not tokens.is_valid(token, each(Addr.v4(2), Addr.v6(0, 1)), start)
  expect not Tokens(start).is_valid(token, :v4(1), start)
}
