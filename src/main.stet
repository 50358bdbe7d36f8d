// The command line, the files and the exit codes. The other modules use no ports.
import cli
import io
import system
import ./geometry { Dimensions, Side }
import ./grids { Grid }
import ./netpbm
import ./optimizer
import ./parser
import ./printer
import ./recipes { Recipe }

// Shortens a photo repair recipe without changing a pixel.
type Command =
  // print the shorter recipe for scans of this size
  | shorten(recipe: cli.File, width: Side, height: Side)
  // print the repaired scan as a PPM, by the shorter recipe
  | apply(recipe: cli.File, scan: cli.File, Apply)

data Apply {
  plain: Bool,  // write the levels as decimal text
}

Command is cli.Cli
Apply is cli.Cli

// Each holds the message for the user.
type Failure = bad_recipe(Text) | bad_scan(Text) | lost_output(Text)

// A recipe can't be parsed until the scan's size is known, so it's kept as text.
data RecipeFile { name: Text, text: Text }

fn read_recipe(file: cli.File) -> RecipeFile {
  text = io.read_text(file.path()) catch e { fail Failure.bad_recipe(e.unquoted()) }
  RecipeFile { name: file.text(), text }
}

// `scan_name` is what to blame if the recipe doesn't fit.
fn RecipeFile.for_size(self, size: Dimensions, scan_name: Str) -> Recipe {
  parser.parse(@text, size) catch e {
    match e {
      parser.Mistake(it) => fail Failure.bad_recipe("{@name}:{it.line}: {it.message}")
      parser.Misfit(it) => fail Failure.bad_scan("{scan_name}: {@name}:{it.line}: {it.message}")
    }
  }
}

fn read_scan(file: cli.File) -> Grid {
  bytes = io.read(file.path()) catch e { fail Failure.bad_scan(e.unquoted()) }
  netpbm.decode(bytes) catch damage { fail Failure.bad_scan("{file.text()}: {damage.message}") }
}

fn write(bytes: [u8]) {
  io.with_stdout(add => add(bytes)) catch e { fail Failure.lost_output(e.unquoted()) }
}

fn shorten(recipe_file: cli.File, size: Dimensions) {
  recipe = read_recipe(recipe_file).for_size(size, "a scan of {size}")
  write(printer.print(optimizer.shorten(recipe)))
}

fn apply(recipe_file: cli.File, scan_file: cli.File, options: Apply) {
  source = read_recipe(recipe_file)
  scan = read_scan(scan_file)
  recipe = optimizer.shorten(source.for_size(scan.size, scan_file.text()))
  write(netpbm.encode(grids.apply(recipe, scan).grid, options.plain))
}

// Prints the failure on standard error, and returns its exit code.
fn report(failure: Failure) -> u8 {
  match failure {
    :bad_recipe(message) | :bad_scan(message) =>
      io.report(1, "fuse: {system.unquoted_line(message)}")
    :lost_output(message) =>
      io.report(3, "fuse: the output is incomplete: {system.unquoted_line(message)}")
  }
}

fn main() -> u8 {
  command = cli.read<Command>("fuse") catch e { return cli.report(e) }
  {
    match command {
      :shorten(recipe, width, height) => shorten(recipe, Dimensions { width, height })
      :apply(recipe, scan, options) => apply(recipe, scan, options)
    }
  } catch failure {
    return report(failure)
  }

  0
}
