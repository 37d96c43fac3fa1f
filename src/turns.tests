import sim

// Starts a study of 8 s for each of these members at once. Returns when each ended, in seconds, or
// none if it was refused.
fn finishing_times(members: List<Text>) -> List<Int?> {
  began = Clock.monotonic()
  tasks.map_index(members.size, i => {
    in_turn(members[i], () => { _ = tasks.sleep(8s) }) catch error.Error { status: 429, .. } {
      return none
    }

    some((Clock.monotonic() - began).seconds())
  })
}

test "a member's studies are made one at a time, and another member waits for none of them" {
  times = finishing_times(["eve", "eve", "eve", "eve", "eve", "ann"])
  expect times[..5].filter_map(time => time).sorted() == [8, 16, 24]
  expect times[5] == 8
}

test "a request that gives up waiting doesn't end the turn that it waited for" {
  (_, answers) = tasks.all(
    () => in_turn("eve", () => { _ = tasks.sleep(50s) }),
    () => {
      _ = tasks.sleep(1s)
      finishing_times(["eve"]) + finishing_times(["eve"])
    },
  )

  expect answers == [none, none]
}

test "a turn ends even if its study fails or panics" {
  panics = each(false, true)
  if panics { sim.allow_panics(1) }
  _ = tasks.isolated(() => {
    in_turn("ann", () => if panics { panic("a bug") } else { fail error.not_found() })
  }) catch _ {}

  expect finishing_times(["ann"]) == [8]
}
