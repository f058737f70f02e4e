// Reads the command line, saves one picture for each kind of mount, and reports on any real passes.
import cli
import io
import unix { Stderr }
import ./color_bar { ColorBar }
import ./dome { Dome }
import ./links
import ./map_files
import ./mount { Kind, Latitude, Mount }
import ./pass { Pass }
import ./pass_file
import ./picture
import ./rates { Speed }
import ./report
import ./sky_map { SkyMap }

// Draws the peak axis speed that a pass through each point of the sky needs from three mounts, and
// saves alt-az.ppm, equatorial.ppm and x-y.ppm in FOLDER. With --passes, it then prints which real
// passes each mount fails, and when.
data Options {
  folder: cli.File,
  speed: Speed,             // how fast the pass crosses the sky, in degrees per second
  limit: Speed,             // the motors' top speed, in degrees per second
  latitude: Latitude,       // the site's latitude in degrees, negative in the south
  radius: MapRadius = 300,  // the dome's radius in pixels
  passes: cli.File?,        // real passes to judge, in lines of NAME,TIME,AZIMUTH,ELEVATION
  plot: Bool,               // put a pink dot on the maps for each line of --passes that's up
} where not plot or passes is not none, "--plot needs --passes"

Options is cli.Cli {
  folder as "FOLDER",
  speed as "--speed RATE",
  limit as "--limit RATE",
  latitude as "--latitude DEGREES",
  radius as "--radius PIXELS",
  passes as "--passes FILE"
}

// A dome can be smaller than this, but then a picture has no room for its lettering.
type MapRadius = Int where picture.min_radius <= it <= dome.max_radius

fn save_maps(options: Options, folder: Path, plotted: [Pass]?) {
  // Every picture is drawn for what was asked, and no failure to save one is hidden.
  claim before picture.draw(map, drawn) {
    map.speed == options.speed
      and map.bar.limit == options.limit
      and map.dome.radius == options.radius
      and identical(map.mount.latitude, options.latitude)
      and identical(drawn, plotted)
  }

  claim if succeeds { map_files.replace_all returned _ }
  claim never uses files except [map_files.replace_all]

  map_files.replace_all(folder, kind => {
    map = SkyMap {
      mount: Mount(kind, options.latitude),
      dome: Dome { radius: options.radius },
      speed: options.speed,
      bar: ColorBar(options.speed, options.limit),
    }

    picture.draw(map, plotted).image.to_ppm()
  })
}

fn read_passes(options: Options) -> List<Pass>? {
  pass_file.parse(links.read(try options.passes, options.folder))
}

fn run(options: Options) -> u8 {
  // No map is touched until any passes are accepted, and no report comes before the maps.
  claim before save_maps(given, _, _) {
    identical(given, options) and (options.passes is none or pass_file.parse returned _)
  }

  // The maps have dots exactly when they're asked for, and those are for all of the file's passes.
  claim before save_maps(_, _, plotted) { (plotted is not none) == options.plot }
  claim before save_maps(_, _, plotted) {
    if plotted is some(drawn) {
      any pass_file.parse(_) returned accepted { identical(drawn, accepted[..]) }
    }
  }

  claim before io.write_stdout(_) { save_maps returned _ }
  claim if result == 0 { save_maps returned _ and io.write_stdout never failed }
  claim before Stderr.write(_) { io.write_stdout returned _ }
  claim never uses files except [files.read, save_maps]
  claim never uses Stdout except [io.write_stdout]

  passes = read_passes(options) catch e { return io.report(2, "keyhole: {e}") }
  plotted: [Pass]? = if options.plot and passes is some(given) { given } else { none }
  save_maps(options, options.folder.path(), plotted) catch e { return io.report(1, "keyhole: {e}") }
  if passes is some(given) {
    io.write_stdout(report.write(given, options.latitude, options.limit)) catch e {
      return io.report(1, "keyhole: {e}")
    }

    // This keeps a name just as the report has it. Losing a warning doesn't change the exit code.
    _ = Stderr.write(report.warnings(given))
  }

  0
}

fn main() -> u8 {
  options = cli.read<Options>("keyhole") catch e { return cli.report(e) }
  run(options)
}
