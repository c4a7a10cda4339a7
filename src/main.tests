// Starting the server. The tests of one that's running are in scenes/.
import server/scenarios
import ./scenes/helpers { office_token }

with scenarios

test "the server won't start if a store has head office's token, or an unusable name" {
  stores = each("leeds:office-token-0123456789", "new york:york-token-0123456789")
  scenarios.run(
    main,
    autostart: false,
    settings: ["OFFICE_TOKENS=pricing:{office_token}", "STORE_TOKENS={stores}"],
    () => {
      ended = scenarios.run_command("--listen 127.0.0.1:8090")
      expect ended.exit_code == 2
      expect ended.stderr.contains(
        if stores.starts_with("leeds") { "in both" } else { "no spaces" }
      )
    },
  )
}
