// What a seed loses and delays. One draw more or fewer would change all that follows it.
import server/scenarios
import ./harness { expect_whole_report }

test "a seed keeps its report, through a cut and announcements that are blocked" with scenarios {
  scenario = """
    subnet campus 203.0.113.0/24
    host makati campus
    host pasig campus
    address 203.0.113.10
    client ana 203.0.113.10 every 500ms
    client ben 203.0.113.10 every 500ms
    set run 16s
    set timeout 6s
    set hold 8s
    set jitter 1500ms
    set loss 20%
    set announcements 12
    set announcement-gap 500ms
    set announcement-loss 50%
    at 4s lose announcements to ben
    at 5s drain makati
    at 6s cut makati
    at 8s heal makati
    at 9s deliver announcements to ben
    """
  expect_whole_report(scenario, "seeded-losses", options: "--seed 2")
}
