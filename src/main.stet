// The command: reads a scene, and prints an echo table for each of its listening points.
import cli
import io
import system
import ./acoustics { BounceCount, Meters, MetersPerSecond, SamplesPerSecond, Timing }
import ./findings { Findings }
import ./json_report
import ./scene
import ./strongest { Limit }
import ./tables
import ./text_report
import ./tolerances { Tolerance }

// Lists the echoes that each listening point of a scene hears, with their delays in samples and
// their directions in degrees clockwise from north (+y). A scene has these kinds of line:
//
//     step METERS
//     wall X1 Y1 X2 Y2 ABSORPTION
//     source NAME X Y
//     clap NAME (a source that each listening point hears from its own place)
//     listener NAME X Y
//     area NAME X1 Y1 X2 Y2 EVERY (a rectangle of listening points, EVERY steps apart)
data Options {
  file: cli.FileOrDash?,  // the scene, or else standard input
  max_bounces: BounceCount = 3,  // the most walls that an echo bounces off
  rate: SamplesPerSecond = 48_000,  // audio samples per second
  speed: MetersPerSecond = 343,  // the speed of sound, in meters per second
  strongest: Limit?,  // list only the N rows of each source that have the most energy
  alike: Tolerance?,  // also flag pairs of tables whose rows differ by this much at most
  paths: Bool,  // also list where each echo bounces
  json: Bool,  // print JSON, for a game to load
}

Options is cli.Cli {
  file as "SCENE",
  max_bounces as "-b --bounces",
  rate as "-r --rate",
  alike as "--alike SAMPLES,DEGREES,PERCENT"
}

// Either report is given the right tables for its scene, and for the options that were asked for.
claim before text_report.write(plan, findings, _) { are_as_asked(findings, plan) }
claim before json_report.write(plan, _, findings, _) { are_as_asked(findings, plan) }

spec fn are_as_asked(findings: Findings, plan: scene.Scene) -> Bool {
  any cli.read<Options>(_, _, _, _, _) returned options {
    timing = Timing { step: plan.step, speed: options.speed, rate: options.rate }
    tables.are_right(findings.tables, plan, timing, options.max_bounces, options.strongest)
      and every table in findings.tables { (table.paths is not none) == options.paths }
      and findings.alike?.tolerance == options.alike
  }
}

fn Options.json_settings(self, step: Meters) -> json_report.Settings {
  json_report.Settings {
    step,
    speed: @speed,
    rate: @rate,
    max_bounces: @max_bounces,
    strongest: @strongest,
  }
}

fn report_error(exit_code: u8, message: Str) -> u8 {
  io.report(exit_code, "echoes: {system.unquoted_line(message)}")
}

fn main() -> u8 {
  options = cli.read<Options>("echoes") catch e { return cli.report(e) }
  input = io.reader_or_stdin(options.file?.path()).read_all() catch e {
    return report_error(2, "{e}")
  }

  plan = scene.parse(input) catch e { return report_error(1, e.message()) }

  timing = Timing { step: plan.step, speed: options.speed, rate: options.rate }
  found = tables.build(plan, timing, options.max_bounces, options.paths, options.strongest)
  findings = Findings(found, options.alike)
  io.with_stdout(add => {
    if options.json {
      json_report.write(plan, options.json_settings(plan.step), findings, add)
    } else {
      text_report.write(plan, findings, add)
    }
  }) catch e {
    return report_error(3, "the output is incomplete: {e}")
  }

  0
}
