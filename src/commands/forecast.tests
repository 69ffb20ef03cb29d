import server/scenarios { move_clock, read_file, run_command, write_file }
import ../helpers { many_facts, marked }
import ../main { after_vacation, review, with_notes }

test "the forecast allows for the backlog, the limit and blanks that wait" with scenarios {
  after_vacation(() => {
    write_file("b.md", marked("We run <Go> on <Linux>. Ask <Ann>. Tell <Bob>."))
    _ = run_command("limit 2")
    saved = read_file(".cards.json")
    expect run_command("forecast --days 6").stdout == """
      Day             Reviews  New
      Fri 2027-02-05       10    2  ##########++
      Sat 2027-02-06       10    2  ##########++
      Sun 2027-02-07        7    0  #######
      Mon 2027-02-08        2    0  ##
      Tue 2027-02-09        0    0
      Wed 2027-02-10       10    0  ##########
      This supposes that you review every day, and answer every card "good".

      """
    expect read_file(".cards.json") == saved
    refused = run_command("forecast --days 0")
    expect refused.exit_code == 2
      and refused.stdout.is_empty()
      and refused.stderr.contains("--days")
  })
}

test "the forecast comes true" with scenarios {
  with_notes("We run <Go> on <Linux> in <Ohio>.\n{many_facts(4)}", () => {
    _ = run_command("limit 2")
    review(count: 1)
    forecast = run_command("forecast").stdout
    for row in forecast.lines()[1..15] {
      output = run_command("review", input: "\n3\n".repeat(9)).stdout
      expect row.words().list()[2..4].join(" ")
        == "{output.count("(review)")} {output.count("(new)")}"
      move_clock(24h)
    }
  })
}
