// The lines that --trace prints.
import ./minutes
import ./node { Revision, Word }
import ./report
import ./route { Office }
import ./scenario { Document }
import ./simulation { Happening, Simulation }

// A line for each thing that happened in the latest step.
pub fn format_step(simulation: Simulation) -> Text {
  var lines = ""
  for happening in simulation.happenings {
    (office, text) = describe(happening, simulation.scenario.documents)
    lines.add("{minutes.format(simulation.now).pad_start(11)}  {office.name.pad_end(8)}  {text}\n")
  }

  lines
}

fn describe(happening: Happening, documents: [Document]) -> (Office, Text) {
  match happening {
    :saved(office, revision, record) =>
      (office, "saves {label(revision, documents)}: {report.describe_record(record)}")
    :withdrew(document) => (:author, "withdraws {documents[document].name}")
    :sent(message, copies) => {
      what = "{label(message.revision, documents)} to {message.to}: {describe_word(message.word)}"
      (message.from, "sends {what}{describe_fate(copies)}")
    }
    :missed(message) => {
      what = "{label(message.revision, documents)} from {message.from}"
      (message.to, "is down, and misses {what}: {describe_word(message.word)}")
    }
    :went_down(office) => (office, "goes down")
    :came_up(office) => (office, "is up again")
  }
}

fn label(revision: Revision, documents: [Document]) -> Text {
  "{documents[revision.document].name}/{revision.number}"
}

fn describe_word(word: Word) -> Text {
  match word {
    :folder => "folder"
    :withdrawal => "withdrawal"
    :outcome(outcome) => report.describe_outcome(outcome)
  }
}

table describe_fate(copies: Size) -> Str {
  0    => " (lost)"
  1    => ""
  else => " (repeated)"
}
