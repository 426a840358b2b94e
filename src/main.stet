// can-build [--json] RULES SITE PROPOSAL
//
// Reads the three files, asks the library, and prints its report.
import cli
import io
import system
import ./building { Building }
import ./input { Invalid }
import ./lot { Lot }
import ./report
import ./report_json
import ./rules { Rules, Verdict }
import ./zoning

// Tests a proposed building against a lot's zoning. Exits with 0 if it's allowed, 3 if it needs
// special permission, 4 if it's prohibited, and 2 if a file is refused.
data Options {
  rules: cli.File,     // the local rule table
  site: cli.File,      // the lot, with its streets and zones
  proposal: cli.File,  // the whole building, as it would stand
  json: Bool,          // print the report as JSON
}

Options is cli.Cli { rules as "RULES", site as "SITE", proposal as "PROPOSAL" }

table exit_code(verdict: Verdict) -> u8 {
  :allowed                  => 0
  :needs_special_permission => 3
  :prohibited               => 4
}

// Reads a file, and puts its name in front of any refusal.
fn load<T: Owned>(file: cli.File, parse: fn([u8]) -> T fails Invalid) -> T fails Invalid {
  source = io.read(file.path()) catch e { fail Invalid { message: "{e.unquoted()}" } }
  parse(source) catch e { fail Invalid { message: "{file.text()}: {e.message}" } }
}

fn run(options: Options) -> (Verdict, Text) fails Invalid {
  rules = load(options.rules, source => Rules.read(source))
  lot = load(options.site, source => Lot.read(rules, source))
  proposal = load(options.proposal, source => Building.read(source))
  assessment = zoning.check(rules, lot, proposal)
  page = if options.json { report_json.text(assessment) } else { report.text(assessment) }
  (assessment.verdict, page)
}

fn main() -> u8 {
  options = cli.read<Options>("can-build") catch e { return cli.report(e) }
  (verdict, page) = run(options) catch e {
    return io.report(2, "can-build: {system.unquoted_line(e.message)}")
  }

  io.with_stdout(add => add(page)) catch e {
    return io.report(1, "can-build: the report is incomplete: {e}")
  }

  exit_code(verdict)
}
