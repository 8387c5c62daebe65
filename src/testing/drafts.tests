// A file of one scenario, kept in parts so that a test can add to it. Only this module knows how
// the parts are laid out, and nothing reads them back from the text.
import ../breaker { Limits }
import ../workers { Capacity }

// Here and in a service, each Text is one step or one line of the script, as it's written.
pub data Draft {
  breakers: List<(Text, Limits)> = [],
  services: List<DraftService> = [],
  requests: List<Text> = [],
  faults: List<Text> = [],
  scalings: List<Text> = [],
}

pub data DraftService {
  name: Text,
  heeds_deadline: Bool = true,
  capacity: Capacity? = none,
  steps: List<Text> = [],
}

pub fn Draft.text(self) -> Text {
  breakers = @breakers.map(((name, limits)) => breaker_text(name, limits))
  services = @services.map(service => block(service.heading(), service.steps))
  scenario = block("scenario random", @requests + @faults + @scalings)
  (breakers + services + [scenario]).join("\n")
}

pub fn block(heading: Str, lines: [Text]) -> Text {
  "{heading} \{\n{lines.map(line => "{line}\n").join("")}}"
}

fn breaker_text(name: Str, limits: Limits) -> Text {
  Limits { failures, cooldown, trials } = limits
  "breaker {name} \{ failures {failures} cooldown {cooldown}ms trials {trials} }"
}

fn DraftService.heading(self) -> Text {
  var text = "service {@name}"
  if not @heeds_deadline { text += " ignores deadlines" }
  capacity = @capacity else return text
  text += " workers {capacity.workers}"
  if capacity.queue is some(limit) { text += " queue {limit}" }
  if capacity.is_newest_first { text += " newest first" }
  text
}
