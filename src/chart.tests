import ./parser
import ./simulation

fn chart(extra_lines: Str) -> Text {
  base = "subnet net 10.0.0.0/24\nhost a net\nhost b net\naddress 10.0.0.1\nclient ana 10.0.0.1"
  plan = parser.parse("{base}\n{extra_lines}")
  section(plan, simulation.run(plan, 1).clients)
}

test "each second of a minute has a column" {
  expect chart("client ben 10.0.0.1 deaf\nat 10s crash a\nat 60s crash b") == """
    Clients at a glance
           0s                                                   60.000s
      ana  ..........xxxxx............................................x
      ben  ..........xxxxx!!!!!!!!!!!!!!!!............................x
      (. no outage   x no host has the address   ! the client remembers the wrong host)

    """
}

test "a short outage in a long run still shows" {
  expect chart("set run 1h\nat 30m crash a").contains("ana  {".".repeat(30)}x{".".repeat(29)}\n")
}
