// stranded FOLDER [--front PAGE] [--site ADDRESS] [--skip PATTERN]...
import cli
import io
import system
import ./crawl { TooManyAddresses }
import ./disk
import ./front_page { NoFrontPage }
import ./report
import ./site_address { SiteAddress }
import ./skip_pattern { SkipPattern }
import ./survey

claim never uses files except [files.read]

const exit_clean: u8 = 0
const exit_findings: u8 = 1
const exit_no_survey: u8 = 2
const exit_output_lost: u8 = 3

// Finds the pages of a documentation folder that no reader can reach, and the links that would
// reconnect them.
data Options {
  folder: cli.File,
  front: Text = ".",  // the page where readers start, relative to FOLDER
  site: Text?,        // where FOLDER is published, such as /docs/ or https://example.org/docs/
  skip: List<Text>,   // pages or folders to leave out of the report, such as drafts or 'api/*.md'
}

Options is cli.Cli {
  folder as "FOLDER", front as "--front PAGE", site as "--site ADDRESS", skip as "--skip PATTERN"
}

fn main() -> u8 {
  options = cli.read<Options>("stranded") catch e { return cli.report(e) }
  address = if options.site is some(text) { SiteAddress.parse(text) } else { none }
  if options.site is not none and address is none {
    return cli.report(
      cli.invalid(
        "stranded",
        "--site takes a path such as /docs/, or an http or https URL, with no query or fragment",
      )
    )
  }

  patterns = options.skip.filter_map(text => SkipPattern.parse(text))
  if patterns.size < options.skip.size {
    return cli.report(
      cli.invalid(
        "stranded",
        "--skip takes a path relative to FOLDER, such as drafts, with no ., .. or empty name",
      )
    )
  }

  site = disk.read_site(options.folder.path(), address, patterns) catch e {
    return io.report(exit_no_survey, "stranded: {e}")
  }

  findings = survey.survey(site, options.front) catch e {
    problem = match e {
      NoFrontPage(front) => "no front page: {front.reason}. Choose one with --front"
      TooManyAddresses(reached) =>
        "too many addresses: pages have more than {survey.address_limit.with_commas()}. "
          + "Check the symbolic links in {report.show(reached.last)}"
    }

    return io.report(exit_no_survey, "stranded: {system.unquoted_line(problem)}")
  }

  io.with_stdout(print => print(report.render(site, findings))) catch e {
    return io.report(exit_output_lost, "stranded: the report is incomplete: {e}")
  }

  if findings.is_clean(site) { exit_clean } else { exit_findings }
}
