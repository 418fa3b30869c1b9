// A strip of time for each client, so that their outages can be compared at a glance.
import unicode
import ./experience { Experience }
import ./protocol { Time }
import ./scenario { Period, Scenario }
import ./wording { indented, seconds }

const width = 60

pub fn section(plan: Scenario, experiences: [Experience]) -> Text {
  run = plan.settings.run
  var rows: List<List<Text>> = [["", "0s" + seconds(run).pad_start(width - 2)]]
  var has_wait = false, has_unplugged = false
  for id, experience in experiences {
    marks = strip(experience, plan.clients[id].interval, run)
    if marks.contains("-") { has_wait = true }
    if marks.contains("u") { has_unplugged = true }
    rows.push([plan.clients[id].name, marks])
  }

  var key = "(. no outage   x no host has the address   ! the client remembers the wrong host)\n"
  if has_wait {
    key.add("(- a request would be served, but the client hasn't tried again yet)\n")
  }

  if has_unplugged { key.add("(u the host that has the address is unplugged)\n") }

  "Clients at a glance\n" + indented(unicode.format_table(rows, []) + key)
}

// A column shows why its last failed request failed, so that even the shortest outage gets a mark.
// If none did, it shows how things stood at its start, since a cause can pass between two requests.
fn strip(experience: Experience, interval: Period, run: Period) -> Text {
  var marks = List.filled_by(width, at => mark_at(experience, 1ms * (at * run.ms() / width)))
  for outage in experience.outages {
    for phase in outage.phases {
      mark = match phase.cause {
        :stale(_) => "!"
        :holder_unplugged(_, _) => "u"
        else => "x"
      }

      for number in 0..phase.failures { marks[column(phase.start + interval * number, run)] = mark }
    }
  }

  marks.join("")
}

fn mark_at(experience: Experience, time: Time) -> Str {
  outage = experience.outages.last_where(each => each.start <= time) else return "."
  if outage.recovery is some(recovery) and recovery.at <= time { return "." }

  situation = experience.situations.last_where(each => each.since <= time)
    else panic("an outage begins with a situation")
  holder = situation.holder else return "x"
  if situation.is_holder_unplugged { return "u" }
  is_misled = situation.memory is some(memory) and time < memory.expires and memory.host != holder
  if is_misled { "!" } else { "-" }
}

// The run's last moment belongs to the last column.
fn column(time: Time, run: Period) -> Int { min(time.ms() * width / run.ms(), width - 1) }
