import ./fixtures { play }

fn final_spread(scenario: Str) -> Text {
  run = play(scenario)
  section(run.plan, run.outcome)
}

test "each host is listed on the subnets that it reaches, with its condition and what it holds" {
  // The cut comes so late that d still holds its address.
  scenario = """
    subnet x 10.0.0.0/24
    subnet y 10.0.1.0/24
    host a x
    host b x y
    host c x y
    host d x
    address 10.0.0.1 10.0.0.2 10.0.0.3 10.0.1.1
    at 0s crash b
    at 0s drain c
    at 58s cut d
    """
  expect final_spread(scenario) == """
    Final spread at 60.000s
      x 10.0.0.0/24
        a             2  10.0.0.1, 10.0.0.3
        b (crashed)   0
        c (draining)  0
        d (cut off)   1  10.0.0.2
      y 10.0.1.0/24
        b (crashed)   0
        c (draining)  0
        (no host)     1  10.0.1.1

    """
}

test "a host is noted as unplugged under that subnet alone, with what it still holds" {
  network = "subnet x 10.0.0.0/24\nsubnet y 10.0.1.0/24\nhost a x y\naddress 10.0.0.1 10.0.1.1"
  expect final_spread("{network}\nat 59s unplug a y") == """
    Final spread at 60.000s
      x 10.0.0.0/24
        a  1  10.0.0.1
      y 10.0.1.0/24
        a (unplugged)  1  10.0.1.1

    """
}

// The row of the only host, with single spaces.
fn row(faults: Str) -> Text {
  shown = final_spread("subnet x 10.0.0.0/24\nhost a x\naddress 10.0.0.1\n{faults}")
  shown.lines()[2].words().list().join(" ")
}

test row {
  "at 1s cut a\nat 9s heal a"                 => "a 1 10.0.0.1"
  "at 1s drain a\nat 9s resume a"             => "a 1 10.0.0.1"
  "at 1s crash a\nat 9s restart a"            => "a 1 10.0.0.1"
  "at 1s drain a\nat 2s cut a"                => "a (cut off) 0"
  "at 1s drain a\nat 2s cut a\nat 3s crash a" => "a (crashed) 0"
  "at 1s unplug a x\nat 9s plug a x"          => "a 1 10.0.0.1"
  "at 1s unplug a x\nat 2s drain a"           => "a (draining) 0"
  "at 1s unplug a x\nat 2s cut a"             => "a (cut off) 0"
  "at 1s unplug a x\nat 2s crash a"           => "a (crashed) 0"

  // The run ends after the address is assigned, and before it's claimed.
  "set run 15ms"                              => "a 0"
}
