// The report's last section: where each subnet's addresses are active at the end.
import unicode
import ./cluster { Impairment }
import ./protocol { AddressId, HostId, SubnetId }
import ./scenario { Scenario }
import ./simulation { Outcome }
import ./wording { indented, ips, seconds }

pub fn section(plan: Scenario, outcome: Outcome) -> Text {
  holders = List.filled_by(plan.addresses.size, address => outcome.cluster.holder(address))
  var text = "Final spread at {seconds(plan.settings.run)}\n"
  for subnet_id, subnet in plan.subnets {
    var rows = List<List<Text>>()
    for host, declared in plan.hosts {
      if not declared.subnets.has(subnet_id) { continue }
      held = addresses_held_by(host, subnet_id, plan, holders)
      rows.push([
        "{declared.name}{note(outcome.cluster.impairment(host, subnet_id))}",
        "{held.size}",
        ips(plan, held),
      ])
    }

    unheld = addresses_held_by(none, subnet_id, plan, holders)
    if not unheld.is_empty() { rows.push(["(no host)", "{unheld.size}", ips(plan, unheld)]) }

    listing = indented(unicode.format_table(rows, [:left, :right]))
    text.add(indented("{subnet.name} {subnet.network}\n{listing}"))
  }

  text
}

fn addresses_held_by(
  holder: HostId?,
  subnet: SubnetId,
  plan: Scenario,
  holders: [HostId?],
) -> List<AddressId> {
  var held = List<AddressId>()
  for address, declared in plan.addresses {
    if declared.subnet == subnet and holders[address] == holder { held.push(address) }
  }

  held
}

table note(impairment: Impairment?) -> Str {
  some(:down)      => " (crashed)"
  some(:cut_off)   => " (cut off)"
  some(:draining)  => " (draining)"
  some(:unplugged) => " (unplugged)"
  none             => ""
}
