// Compares the reports of `merge` with the plain model, over several days of generated records.
import server/scenarios { run_command, write_file }
import /src/main { header, with_tool }
import /src/model { Model, Name, Sample, Verdict }
import /src/records { Record }

// The model's calendar, with acquirers a and b.
fn model_settings() -> Text {
  layout = """
    "layout": \{
      "type": "delimited",
      "separator": ",",
      "columns": \{
        "transaction": "txn_id", "reference": "arn", "cycle": "type", "amount": "amount",
        "date": "date"
      }
    },
    "dates": "YYYY-MM-DD",
    "amounts": "cents",
    "cycles": \{"1": "chargeback", "2": "representment", "3": "second_chargeback"}
    """
  acquirers = Name.all.map(name => "\{\"name\": \"{name}\", \"file_prefix\": \"{name}\", {layout}}")
  "\{\"response_days\": 5, \"holidays\": [], \"acquirers\": [{acquirers.join(",")}]}"
}

data Placed { place: Text, sample: Sample }

// Writes each acquirer's file, which is named after it, and says where each record went.
fn write_samples(samples: [Sample]) -> List<Placed> {
  var placed = List<Placed>()
  for name in Name.all {
    var file = "{header}"
    for at, sample in samples.filter(sample => sample.acquirer == name) {
      Record { transaction, cycle, entry } = sample.record()
      file.add("{transaction},{entry.reference},{cycle.step},{entry.cents},{entry.date}\n")
      placed.push(Placed { place: "{name}:{at + 2}", sample })
    }

    write_file(name.name, file)
  }

  placed
}

// Gives the section and the place of each of a report's rows.
fn listed_in(report: Str) -> List<(Text, Text)> {
  var section = "", listed = List<(Text, Text)>()
  for line in report.lines() {
    if line.starts_with(" ") {
      place = line.words().first_where(word => word.has(':')) else panic("each row has a place")
      listed.push((section, place))
    } else {
      section = line.cut(':').0
    }
  }

  listed
}

table section_for(verdict: Verdict) -> Str {
  :new_case  => "New cases"
  :new_cycle => "New cycles"
  :duplicate => "Duplicates"
  :voided    => "Voided"
  :rejected  => "Rejected"
}

type Days = List<List<Sample>> where it.size <= 4

test "day after day, the report lists each record once, as the model judges it" (days: Days)
    with scenarios {
  with_tool(() => {
    write_file("book/settings.json", model_settings())
    var model = Model {}
    for samples in days {
      var expected = List<(Text, Text)>()
      for one in write_samples(samples).sorted_by(one => (one.sample.day, Int(one.sample.cycle))) {
        expected.push((section_for(model.add(one.sample.record())), one.place))
      }

      run = run_command("merge book a b")
      expect listed_in(run.stdout).sorted() == expected.sorted()
      expect run.exit_code == if expected.any(row => row.0 == "Rejected") { 1 } else { 0 }
      expect run.stdout.ends_with(" 0.{model.disputed_cents().zero_pad(2)} in dispute\n")
    }
  })
}
