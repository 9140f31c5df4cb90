// What the parts of a couple's screen look up in their report.
import ../../share/lettering { Sample, Verdict }
import ../../src/overview { Handed, Report }
import ../../src/taste { Taste }
import ./sample_card { HeldSample }

pub type Half = first | second

// One half of the couple. Only this file says which name goes with which findings and verdicts.
pub data Client { key half: Half, name: Text, taste: Taste }

pub fn clients_of(report: Report) -> List<Client> {
  [
    Client { half: :first, name: report.details.first.name, taste: report.first },
    Client { half: :second, name: report.details.second.name, taste: report.second },
  ]
}

pub fn Client.verdict_on(self, handed: Handed) -> Verdict? {
  match @half {
    :first => handed.first
    :second => handed.second
  }
}

pub fn as_held(report: Report, sample: Sample) -> HeldSample {
  HeldSample {
    sample,
    swatches: report.palette.swatches,
    is_retired: report.retired.has(sample.number),
  }
}
