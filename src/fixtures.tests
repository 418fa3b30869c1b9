// What the tests share for playing a scenario. They write its lines as a student would, one to a
// line. The models that check a run are apart from this, in ledger.tests and model_report.tests.
import ./parser
import ./scenario { Scenario }
import ./simulation { Outcome }

// Hosts a (0) and b (1) can hold the one address, which a claims at 20ms.
pub const two_hosts = """
  subnet net 10.0.0.0/24
  host a net
  host b net
  address 10.0.0.1
  """

// Those, and a client that first asks for the address at 1s.
pub const two_hosts_and_ana = "{two_hosts}\nclient ana 10.0.0.1"

pub data Run { plan: Scenario, outcome: Outcome }

pub fn play(scenario: Str, seed: Int = 1, keeps_routine: Bool = false) -> Run {
  plan = parser.parse(scenario)
  outcome = simulation.run(plan, seed, keeps_routine)
  Run { plan, outcome }
}
