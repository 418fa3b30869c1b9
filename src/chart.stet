// A strip of time for each client, so that their outages can be compared at a glance.
import unicode
import ./diagnosis { Experience, Outage }
import ./protocol { Time }
import ./scenario { Period, Scenario }
import ./wording { indented, seconds }

const width = 60

pub fn section(plan: Scenario, experiences: [Experience]) -> Text {
  run = plan.settings.run
  var rows: List<List<Text>> = [["", "0s" + seconds(run).pad_start(width - 2)]]
  for id, experience in experiences {
    rows.push([plan.clients[id].name, strip(experience.outages, run)])
  }

  key = "(. no outage   x no host has the address   ! the client remembers the wrong host)\n"
  "Clients at a glance\n" + indented(unicode.format_table(rows, []) + key)
}

// Even the shortest phase gets a mark, unless a later one shares its column.
fn strip(outages: [Outage], run: Period) -> Text {
  var marks = List<Str>.filled(width, ".")
  for outage in outages {
    for index, phase in outage.phases {
      next = outage.phases.get(index + 1)?.start else outage.recovery?.at
      last_moment = if next is some(time) { time - 1ms } else { run }
      for at in column(phase.start, run)..=column(last_moment, run) {
        marks[at] = if phase.cause is :stale(_) { "!" } else { "x" }
      }
    }
  }

  marks.join("")
}

// The run's last moment belongs to the last column.
fn column(time: Time, run: Period) -> Int { min(time.ms() * width / run.ms(), width - 1) }
