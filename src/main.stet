// stranded FOLDER [--front PAGE]
import cli
import io
import system
import ./crawl { TooManyAddresses }
import ./disk
import ./report
import ./survey { NoFrontPage }

claim never uses files except [files.read]

const exit_clean: u8 = 0
const exit_findings: u8 = 1
const exit_no_survey: u8 = 2
const exit_output_lost: u8 = 3

// Finds the pages of a documentation folder that no reader can reach, and the links that would
// reconnect them.
data Options {
  folder: cli.File,
  front: Text = ".",  // the page where readers start, relative to FOLDER
}

Options is cli.Cli { folder as "FOLDER", front as "--front PAGE" }

fn main() -> u8 {
  options = cli.read<Options>("stranded") catch e { return cli.report(e) }
  site = disk.read_site(options.folder.path()) catch e {
    return io.report(exit_no_survey, "stranded: {e}")
  }

  findings = survey.survey(site, options.front) catch e {
    problem = match e {
      NoFrontPage(front) => "no front page: {front.reason}. Choose one with --front"
      TooManyAddresses(reached) =>
        "too many addresses: pages have more than {survey.address_limit.with_commas()}. "
          + "Check the symbolic links in {report.show(reached.last)}"
    }

    return io.report(exit_no_survey, "stranded: {system.unquoted_line(problem)}")
  }

  io.with_stdout(print => print(report.render(site, findings))) catch e {
    return io.report(exit_output_lost, "stranded: the report is incomplete: {e}")
  }

  if findings.is_clean(site) { exit_clean } else { exit_findings }
}
