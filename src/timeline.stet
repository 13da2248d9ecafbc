// The lines that --trace prints.
import ./minutes
import ./node { Revision, Word }
import ./report
import ./route { Office }
import ./scenario { Document, Scenario }
import ./simulation { Happening, Simulation }
import ./town { Town }

// A line for each thing that happened in the latest step.
pub fn format_step(simulation: Simulation) -> Text {
  Scenario { documents, town, .. } = simulation.scenario
  width = max(town.desks.max_by(desk => desk.size)?.size else 0, 8)
  var lines = ""
  for happening in simulation.happenings {
    (office, text) = describe(happening, documents, town)
    name = town.name_of(office).pad_end(width)
    lines.add("{minutes.format(simulation.now).pad_start(11)}  {name}  {text}\n")
  }

  lines
}

fn describe(happening: Happening, documents: [Document], town: Town) -> (Office, Text) {
  match happening {
    :saved(office, revision, record) =>
      (office, "saves {label(revision, documents)}: {report.describe_record(record, town)}")
    :withdrew(document) => (:author, "withdraws {documents[document].name}")
    :sent(message, copies) => {
      what = "{label(message.revision, documents)} to {town.name_of(message.to)}"
      (message.from, "sends {what}: {describe_word(message.word, town)}{describe_fate(copies)}")
    }
    :missed(message) => {
      what = "{label(message.revision, documents)} from {town.name_of(message.from)}"
      (message.to, "is down, and misses {what}: {describe_word(message.word, town)}")
    }
    :went_down(office) => (office, "goes down")
    :came_up(office) => (office, "is up again")
  }
}

fn label(revision: Revision, documents: [Document]) -> Text {
  "{documents[revision.document].name}/{revision.number}"
}

fn describe_word(word: Word, town: Town) -> Text {
  match word {
    :folder => "folder"
    :withdrawal => "withdrawal"
    :outcome(outcome) => report.describe_outcome(outcome, town)
  }
}

table describe_fate(copies: Size) -> Str {
  0    => " (lost)"
  1    => ""
  else => " (repeated)"
}
