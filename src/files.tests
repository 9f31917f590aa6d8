// The files that the tests of main put on the simulated machine, and the reports that they expect.
import server/scenarios { write_file }
import ./samples { header, older_header }

const reports = embed "../test/expected/"

pub fn expected(name: Str) -> Text {
  (_, report) = reports.first_where(((each, _)) => each == name) else panic("no such report")
  report.utf8_lossy()
}

pub fn file_names() -> List<Text> { scenarios.main_host().edit_disk(disk => disk.files.keys()) }

pub fn put_stalls() {
  for name in ["cpu", "io"] {
    write_file("/proc/pressure/{name}", "some avg10=0.10 total=7\n")
  }
}

pub const one_csv = """
  {header}
  1,typical,,0,1000,800,0,,0,0,,50,0,0,0,,1,0
  2,typical,,1103,1000,800,0,,0,0,,50,0,0,0,,1,0
  3,typical,,2215,5000,800,0,,3500,0,,50,0,0,0,,1,0
  4,typical,,7342,1000,800,0,,0,0,,50,0,0,0,,1,0
  5,typical,,8490,1000,800,0,,0,0,,50,0,0,0,,1,0
  6,typical,,9665,1000,800,0,,0,0,,50,0,0,0,,1,0
  7,typical,,10873,4000,800,0,,0,0,,50,0,0,0,,0,0
  8,typical,,15120,1000,800,0,,0,0,,50,0,0,0,,1,0
  9,typical,,16412,1000,800,0,,0,0,,50,0,0,0,,1,0
  10,typical,,17755,3000,800,,9,0,0,,50,0,0,0,,1,0
  11,typical,,21155,1000,800,0,,0,0,,50,0,0,0,,1,0
  12,typical,,22618,1050,800,0,,0,0,,,0,0,0,,1,0

  """

pub const older_csv = """
  {older_header}
  1,typical,,0,1000,800,0,,0,0,0,50,0,0,0,0
  2,typical,,1103,1000,800,0,,0,0,0,50,0,0,0,0
  3,typical,,2215,1000,800,0,,0,0,0,50,0,0,0,0
  4,typical,,3342,6000,800,0,,0,0,5000,50,0,0,0,0
  5,typical,,9490,1000,800,0,,0,0,0,50,0,0,0,0
  6,typical,,10665,1000,800,0,,0,0,0,50,0,0,0,0
  7,typical,,11873,1000,800,0,,0,0,0,50,0,0,0,0
  8,typical,,13120,1000,800,0,,0,0,0,50,0,0,0,0
  9,typical,,14412,7000,800,0,,0,0,0,50,0,0,4,5000
  10,typical,,21755,1000,800,0,,0,0,0,50,0,0,0,0

  """

// Returns the lines of `one_csv` that have those numbers.
pub fn lines_of_one(numbers: [Int]) -> Text {
  numbers.map(number => "{one_csv.lines()[number - 1]}\n").join("")
}

// A run's time, and its cells after that.
pub type Row = (Int, Text)

// `gap_after` and `row` are given each run's number.
pub fn write_session(name: Str, count: Size, gap_after: fn(Int) -> Int, row: fn(Int) -> Row) {
  var file = "{header}\n", now = 0
  for number in 1..=count {
    (elapsed, cells) = row(number)
    file += "{number},,,{now},{elapsed},{cells}\n"
    now += elapsed + gap_after(number)
  }

  write_file(name, file)
}

pub fn slightly_uneven_gap(number: Int) -> Int { 100 + 7 * number * number % 53 }

// The cells of a run that waited that long for a processor, and did nothing else unusual.
pub fn waited(wait: Int, cpu_time: Int = 800, faults: Int = 50) -> Text {
  "{cpu_time},0,,{wait},0,,{faults},0,0,0,,1,0"
}
