import system { FakeEnv }

with Env = FakeEnv.new()

test "a term is from a second to ten years, so that no period closes as it opens" {
  name = each("COMMENT_PERIOD", "APPROVAL_TERM")
  (length, is_valid) = each(("0s", false), ("1s", true), ("3650d", true), ("3651d", false))
  Env.vars[name] = length
  if is_valid { expect from_settings() succeeds } else { expect from_settings() fails _ }
}
