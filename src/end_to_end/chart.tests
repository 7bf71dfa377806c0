// Where --chart saves its picture, and what it won't replace. test/chart.py tries links and pipes.
import sim
import server/scenarios { read_file, read_file_bytes, run_command, write_file }
import ../helpers { header }
import ../main { refusal, run_on, with_tool }
import ./leagues { fixed_formula, small_league, tiny_league }

const not_a_chart = "--chart would replace a file that isn't empty and doesn't begin with <svg"

test "the chart is saved, and the report stays the same" with scenarios {
  with_tool(() => {
    expect run_on(tiny_league, "--chart out.svg {fixed_formula}")
      == run_on(tiny_league, fixed_formula)
    expect read_file("out.svg") is some(svg) and svg.starts_with("<svg") and svg.contains("2020-21")
  })
}

test "a chart doesn't replace the results that are being read" with scenarios {
  with_tool(() => {
    expect run_on(tiny_league, "--chart ./results.csv")
      == refusal(2, "--chart would overwrite the results")
  })
}

test "leaving out the chart's name doesn't destroy results" with scenarios {
  with_tool(() => {
    write_file("a.csv", small_league)
    write_file("b.csv", tiny_league)
    run = run_command("--chart a.csv b.csv {fixed_formula}")
    expect read_file("a.csv") == small_league
    expect run == refusal(2, not_a_chart)
  })
}

test "a chart replaces a file just if it's empty or begins with <svg" (rest: List<u8>)
    with scenarios {
  start: Str =
    sim.one_of(["", "<svg", "<sv", "<SVG", " <svg", "\u{feff}<svg", "<?xml?><svg", header])
  contents = concat([start, rest])
  with_tool(() => {
    plain = run_on(tiny_league, "--chart new.svg {fixed_formula}")
    write_file("old.svg", contents)
    run = run_on(tiny_league, "--chart old.svg {fixed_formula}")
    if contents.is_empty() or contents.starts_with("<svg") {
      expect run == plain and read_file("old.svg") == read_file("new.svg")
    } else {
      expect read_file_bytes("old.svg") == contents and run == refusal(2, not_a_chart)
    }
  })
}
