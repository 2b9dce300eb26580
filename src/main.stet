// Plays one game on standard input and output, a line at a time.
import cli
import io
import printf
import ./dig { Dig, has_all_that_is_due, has_result }
import ./help
import ./past
import ./report
import ./talk

// Run a rescue excavation. Only the history that your records can prove will count.
data Options {
  site: Int?,  // dig the site with this number, and not a new one
}

Options is cli.Cli { site as "--site NUMBER" }

// Only the final report is told the truth, and no order is taken once it's written.
claim never uses Dig.truth except [report.final_report]
claim before talk.answer(_, _) { report.final_report never called }

// Until the dig ends, diggers are only sent home in answer to a line.
claim never uses Dig.end_day except [talk.answer, talk.closing]

// Results only come early once the last order has been taken, and the report counts them all.
claim before talk.answer(dig, _) { talk.closing never called and has_all_that_is_due(dig) }

claim before report.final_report(dig) {
  every sample in dig.sent { has_result(dig.records, sample) }
}

// However a game ends, the player was told its site's number before any order was read.
claim before io.Reader.read_line(_, _) {
  last past.invent(number) returned _
    and any io.write_stdout(text) returned _ { text.contains("--site {number}.") }
}

fn play(site_number: Int) {
  var dig = Dig(past.invent(site_number)), input = io.stdin()
  io.write_stdout(help.opening(dig, site_number))

  // The end of the input ends the dig, as "finish" does.
  while input.read_line() is some(line) {
    // A mistake is quoted back, so it mustn't carry anything that a terminal would act on.
    typed = printf.replace_control_chars(line.utf8_lossy().replace("\t", " "))
    answer = talk.answer(edit dig, typed)
    io.write_stdout(answer.text)
    if answer.is_finished { break }
  }

  io.write_stdout(talk.closing(edit dig))
  io.write_stdout("\n{report.final_report(dig)}{help.how_to_return(site_number)}")
}

fn main() -> u8 {
  options = cli.read<Options>("dig") catch e { return cli.report(e) }
  play(options.site else Random.below(1_000_000)) catch e { return io.report(1, "dig: {e}") }

  0
}
