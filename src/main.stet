// The command line, the files and the exit codes. The other modules use no ports.
import cli
import io
import system
import ./comparison { AlbumReport, Cost, Costs, Versions }
import ./geometry { Dimensions, Side }
import ./grids { Grid, Outcome }
import ./netpbm
import ./optimizer
import ./parser
import ./recipes { Recipe }

// Shortens a photo repair recipe without changing a pixel.
type Command =
  // print the shorter recipe, apply both versions to each scan, and compare the work
  | compare(recipe: cli.File, scans: Scans)
  // print the shorter recipe for scans of this size
  | shorten(recipe: cli.File, width: Side, height: Side)
  // print the repaired scan as a PPM, by the shorter recipe
  | apply(recipe: cli.File, scan: cli.File, Apply)

type Scans = List<cli.File> where it.size > 0

data Apply {
  plain: Bool,  // write the levels as decimal text
}

Command is cli.Cli
Apply is cli.Cli

// Each holds the message for the user.
type Failure = bad_recipe(Text) | bad_scan(Text) | lost_output(Text)

// A recipe can't be parsed until the scan's size is known, so it's kept as text.
data RecipeFile { name: Text, text: Text }

fn read_recipe(file: cli.File) -> RecipeFile {
  text = io.read_text(file.path()) catch e { fail Failure.bad_recipe(e.unquoted()) }
  RecipeFile { name: file.text(), text }
}

// `scan_name` is what to blame if the recipe doesn't fit.
fn RecipeFile.for_size(self, size: Dimensions, scan_name: Str) -> Recipe {
  parser.parse(@text, size) catch e {
    match e {
      parser.Mistake(it) => fail Failure.bad_recipe("{@name}:{it.line}: {it.message}")
      parser.Misfit(it) => fail Failure.bad_scan("{scan_name}: {@name}:{it.line}: {it.message}")
    }
  }
}

fn read_scan(file: cli.File) -> Grid {
  bytes = io.read(file.path()) catch e { fail Failure.bad_scan(e.unquoted()) }
  netpbm.decode(bytes) catch damage { fail Failure.bad_scan("{file.text()}: {damage.message}") }
}

fn write(bytes: [u8]) {
  io.with_stdout(add => add(bytes)) catch e { fail Failure.lost_output(e.unquoted()) }
}

fn shorten(recipe_file: cli.File, size: Dimensions) {
  recipe = read_recipe(recipe_file).for_size(size, "a scan of {size}")
  write(Versions(recipe).listing())
}

fn apply(recipe_file: cli.File, scan_file: cli.File, options: Apply) {
  source = read_recipe(recipe_file)
  scan = read_scan(scan_file)
  recipe = optimizer.shorten(source.for_size(scan.size, scan_file.text()))
  write(netpbm.encode(grids.apply(recipe, scan).grid, options.plain))
}

fn apply_timed(recipe: Recipe, take scan: Grid) -> (Grid, Cost) {
  start = Clock.monotonic()
  Outcome { grid, work } = take grids.apply(recipe, scan)
  (grid, Cost { steps: recipe.steps.size, work, time: Clock.monotonic() - start })
}

// Applies both versions to a scan, and checks that they make the same pixels.
fn apply_both(versions: Versions, take scan: Grid) -> Costs {
  // Both versions get a copy that's made before their clocks start.
  (expected, original) = apply_timed(versions.original, copy scan)
  (actual, shorter) = apply_timed(versions.shorter, scan)
  if actual != expected { panic("the shorter recipe changes no pixel") }
  Costs { original, shorter }
}

// Only the latest size's recipes are kept, since an album may have as many sizes as scans.
type RecipeCache { source: RecipeFile, latest: Frozen<Versions>? = none }

fn RecipeCache.versions_for(edit self, size: Dimensions, scan_name: Str) -> Frozen<Versions> {
  if @latest is some(latest) and latest.original.scan_size == size { return latest }

  recipe = @source.for_size(size, scan_name)
  @latest = none  // This frees the last size's recipes before the next are made.
  versions = Frozen.of(Versions(recipe))
  @latest = versions
  versions
}

fn compare_scan(file: cli.File, edit cache: RecipeCache, edit album: AlbumReport) {
  scan = read_scan(file)
  versions = cache.versions_for(scan.size, file.text())
  write(album.begin_scan(versions))
  costs = apply_both(versions, scan)
  write(album.end_scan(file.text(), versions.shorter.final_size, costs))
}

// One bad scan doesn't hold up the rest of an album, but it does set the exit code.
fn compare(recipe_file: cli.File, scans: Scans) -> u8 {
  // Shortening can be a long wait, so it's never done twice in a row for one size.
  claim before Versions.new(recipe) {
    not (last Versions.new returned previous and previous.original.scan_size == recipe.scan_size)
  }

  claim never uses optimizer.shorten except [Versions.new]

  var cache = RecipeCache { source: read_recipe(recipe_file) }
  var album = AlbumReport(scans.size), exit_code: u8 = 0
  for file in scans {
    invariant if last Versions.new returned previous { cache.latest == previous }

    compare_scan(file, edit cache, edit album) catch :bad_scan(message) {
      exit_code = report(:bad_scan(message))
    }
  }

  if album.summary() is some(summary) { write(summary) }
  exit_code
}

// Prints the failure on standard error, and returns its exit code.
fn report(failure: Failure) -> u8 {
  match failure {
    :bad_recipe(message) | :bad_scan(message) =>
      io.report(1, "fuse: {system.unquoted_line(message)}")
    :lost_output(message) =>
      io.report(3, "fuse: the output is incomplete: {system.unquoted_line(message)}")
  }
}

fn main() -> u8 {
  command = cli.read<Command>("fuse") catch e { return cli.report(e) }
  {
    match command {
      :compare(recipe, scans) => return compare(recipe, scans)
      :shorten(recipe, width, height) => shorten(recipe, Dimensions { width, height })
      :apply(recipe, scan, options) => apply(recipe, scan, options)
    }
  } catch failure {
    return report(failure)
  }

  0
}
