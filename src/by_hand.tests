// A slow model of `grade`, written from its ticket. It does what a lab would do without it: calls
// `run` for every order of the programs, and reads the reports. It shares no code with grading.
import server/scenarios { run_command, write_file }

// The words that list each core's dead parts.
pub type Defects = List<List<Text>>

// `programs` are the names of files, and `options` are for `run`. The mark is in tenths.
pub data Task { programs: List<Text>, options: Text, mark: Int }

data Result { verdict: Text, worst: Int, best: Int, order: List<Text> }

pub fn listing(defects: Defects) -> Text {
  var text = ""
  for core, words in defects {
    text.add("core {core}: {if words.is_empty() { "healthy" } else { words.join(" ") }}\n")
  }

  text
}

// Counts through every list of as many positions, and keeps those that repeat none.
fn every_order(names: [Text]) -> List<List<Text>> {
  count = names.size
  List
    .filled_by(count.pow(count), n => List.filled_by(count, at => n / count.pow(at) % count))
    .filter(positions => Set.of(positions).size == count)
    .map(positions => positions.map(at => names[at]))
}

// Whether the table of cores gives any instructions to one that's listed as set aside.
fn shows_work_aside(report: Str) -> Bool {
  (table_text, some(rest)) = report.cut_text("set aside: ") else return false
  aside = rest.cut('\n').0.split_text(", ")
  table_text.lines().any(line => {
    cells = line.words().list()
    aside.has(cells[0]) and cells[cells.size - 2] != "0"
  })
}

fn result_of(defects: Defects, task: Task) -> Result {
  write_file("by_hand", listing(defects))
  var result = Result { verdict: "pass", worst: 1001, best: -1, order: [] }
  for order in every_order(task.programs).sorted() {
    report = run_command("run by_hand {order.join(" ")} {task.options}").stdout
    rest = report.cut_text("throughput: ").1 else panic("there's no score in {report}")
    score = rest.cut('%').0.replace(".", "").to_int() else panic("there's no score in {report}")
    if score < task.mark and result.verdict == "pass" { result.verdict = "slow" }
    if shows_work_aside(report) and result.verdict != "lost" { result.verdict = "aside" }
    if report.contains("is impossible") { result.verdict = "lost" }
    if score < result.worst { result = Result { ..result, worst: score, order } }
    result.best = max(result.best, score)
  }

  result
}

fn is_better(a: Result, b: Result) -> Bool {
  if a.verdict == b.verdict {
    a.worst > b.worst
  } else {
    a.verdict == "pass" or b.verdict == "lost" or (a.verdict == "slow" and b.verdict == "aside")
  }
}

fn shown(tenths: Int) -> Text { (F64(tenths) / 10.0).to_fixed(1) }

// A chip's line in the CSV, after its name.
pub fn row(defects: Defects, task: Task) -> Text {
  own = result_of(defects, task)
  scores = "{shown(own.worst)},{shown(own.best)},{own.verdict}"
  if own.verdict == "pass" { return "{scores},-,-,-" }

  var best = own, cause = "unclear,-"
  for (kind, initial) in [("multipliers", "m"), ("shifters", "s"), ("registers", "r")] {
    mended =
      result_of(defects.map(words => words.filter(word => not word.starts_with(initial))), task)
    if is_better(mended, best) {
      cause = "{kind},{shown(mended.worst)}"
      best = mended
    }
  }

  "{scores},{cause},{own.order.join(" ")}"
}
