import server/scenarios

fn keys_with(admin_token: Str?) -> keys.FakeKeys {
  keys.FakeKeys.with_keys(
    if admin_token is some(token) { [("ADMIN_TOKEN", token.bytes)] } else { [] }
  )
}

test "the server doesn't start without an admin's token of 16 bytes"
    with scenarios, Keys, keys.KeyChecks = keys_with(each(none, some("15 bytes of key"))) {
  scenarios.run(main, autostart: false, () => {
    ended = scenarios.run_command("")
    expect ended.exit_code == 2 and ended.stderr.contains("ADMIN_TOKEN")
  })
}
