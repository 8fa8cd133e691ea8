// Draws large projects whose waivers have just enough room, as tightening and baselines leave them.
// However the waivers overlap, every finding has to end silent, and no run may take much longer
// than others of its size.

import random
import waivers { Config, Count, Finding, Location, Policy, Region, Selector, Waiver }
import ./helpers { Timer, Wrong, today, waive }

type Place = everywhere | top_folder | folder | subfolder | file | line

type Room = just_enough | expected | spare

// Findings that are alike, in some files of a folder, and the waivers that are meant for them.
data Batch {
  folder: Text,
  one_file_in: Size,
  line: Size,
  code: Text,
  message: Text,
  copies: Size,
  place: Place,
  names_code: Bool,
  names_message: Bool,
  room: Room,
}

fn pick<T: Copy>(edit rng: random.Rng, choices: [T]) -> T { choices[rng.below(choices.size)] }

fn draw_batch(edit rng: random.Rng) -> Batch {
  Batch {
    folder: pick<Text>(edit rng, ["lib/a", "src/a", "src/b"]),
    one_file_in: pick<Size>(edit rng, [1, 1, 1, 1, 7, 150]),
    line: rng.below(2),
    code: pick<Text>(edit rng, ["x", "y"]),
    message: pick<Text>(edit rng, ["m", "n"]),
    copies: pick<Size>(edit rng, [1, 1, 1, 3, 10]),
    place: pick(edit rng, Place.all),
    names_code: rng.below(2) == 0,
    names_message: rng.below(4) == 0,
    room: pick<Room>(edit rng, [:just_enough, :just_enough, :just_enough, :expected, :spare]),
  }
}

fn Batch.region(self, path: Str) -> Region {
  match @place {
    :everywhere => Region.everywhere()
    :top_folder => Region("{@folder}/..")
    :folder => Region(@folder)
    :subfolder => Region("{path}/..")
    :file => Region(path)
    :line => Region.of_lines(path, @line, @line)
  }
}

fn Batch.waiver(self, region: Region, findings: Size) -> Waiver {
  codes: Selector = if @names_code { :code(@code) } else { :all }
  message: Text? = if @names_message { @message } else { none }
  count: Count = match @room {
    :just_enough => :up_to(findings)
    :expected => :exactly(findings)
    :spare => :up_to(2 * findings)
  }

  Waiver { ..waive(codes, region, count), message }
}

data Project { waivers: List<Waiver> = [], run: List<Finding> = [] }

// The run has about `size` findings.
fn draw_project(edit rng: random.Rng, size: Size) -> Project {
  batches = List.filled_by(3 + rng.below(14), _ => draw_batch(edit rng))
  files = 100 * size / batches.sum(batch => (100 * batch.copies).ceil_div(batch.one_file_in))
  var project = Project {}
  for batch in batches {
    var counts = Map<Region, Size>()
    for file in 0..files {
      if file % batch.one_file_in != 0 { continue }
      location = Location("{batch.folder}/{file / 100}/f{file}.c", batch.line)
      finding = Finding { location, code: batch.code, message: batch.message }
      project.run.grow_by(batch.copies, finding)
      counts.get_or_insert(batch.region(location.path), 0) += batch.copies
    }

    project.waivers.append(counts.map((region, findings) => batch.waiver(region, findings)))
  }

  project
}

// Returns how long it took to excuse all of a run.
fn time_run(name: Str, waivers: List<Waiver>, run: [Finding], limit: Duration? = none) -> Duration {
  timer = Timer(name, limit)
  report = Policy(Config { waivers }).settle(run, today())
  if report.count(:silent) != run.size { fail Wrong.answer(name) }
  timer.report()
}

fn check(seed: u64, size: Size) {
  var rng = random.new(seed)
  project = draw_project(edit rng, size)
  for_all = waive(:all, Region.everywhere(), :unlimited)

  // The slowest take about five times as long as this, so there's room for a busy machine.
  limit = time_run("seed {seed}, one waiver for all", [for_all], project.run) * 15 + 2s
  tightened = Policy(Config { waivers: project.waivers }).tighten(project.run, today())
  _ = time_run("seed {seed}, as drawn", project.waivers, project.run, limit)
  _ = time_run("seed {seed}, tightened", tightened, project.run, limit)
}

fn main() {
  for seed in 0..36 { check(u64(seed), 100_000) }

  // Of 2,000 seeds, these are the hardest for a search that doesn't learn where the dead ends are.
  for seed in [78, 486, 553] { check(u64(seed), 400_000) }
}
