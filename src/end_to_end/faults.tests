// Kills, power failures and disk errors at any point of a cut.
import server/scenarios { power_loss, run_command }
import ../samples
import ./helpers {
  broken_flags, cut_panel, cut_sample, drafts, entries_in, expect_finished, expect_nothing_lost,
  history, names_in, prepare_second_cut, sample_table, text_of, texts, with_formatted_sample,
  with_sample, write_sheet,
}

test "whatever fails, nothing is lost, and another run finishes the cut" with scenarios {
  set_time_limit(120s)
  with_sample(() => {
    outcome = simulate(() => run_command(cut_sample))
    if each(true, false) { power_loss() }
    if outcome.exit_code == 0 { expect_finished() } else { expect_nothing_lost() }

    expect run_command(cut_sample).exit_code == 0
    power_loss()
    expect_finished()
  })
}

// Expects the second cut's folders to be whole, given what panel B held before it.
fn expect_second_cut_whole(panel: Map<Text, Text>) {
  published = texts("panels/G1-B")
  expect published.size == 29 and not published.values().has("")
  for path, text in panel {
    homes = match path {
      "aoi/scratch.png" => ["G1-B-1/{path}"]
      "edge/burr.png" => ["offcuts/{path}"]
      else => {
        is_record = path == "route.log" or path.starts_with("cut-from/")
        place = if is_record { path } else { "cut-from/G1-B/{path}" }
        ["G1-B-1/{place}", "offcuts/{place}"]
      }
    }

    for home in homes { expect published.get(home) == text }
  }
}

// Most of a panel's files have other names already, so a count of links says little here.
test "whatever fails in a later cut, nothing is lost, and the other panels are left alone"
    with scenarios {
  set_time_limit(120s)
  with_sample(() => {
    prepare_second_cut()
    panel = texts("panels/G1/G1-B")
    others = (texts("panels/G1/G1-A"), texts("panels/G1/offcuts"))

    outcome = simulate(() => run_command(cut_panel))
    if each(true, false) { power_loss() }
    if outcome.exit_code == 0 { expect names_in("panels/G1") == ["G1-A", "offcuts"] }
    is_published = names_in("panels").has("G1-B")
    if is_published {
      expect_second_cut_whole(panel)
    } else {
      expect texts("panels/G1/G1-B") == panel
    }

    expect run_command(cut_panel).exit_code == 0
    power_loss()
    expect_second_cut_whole(panel)
    expect names_in("panels") == ["G1", "G1-B"] and names_in("panels/G1") == ["G1-A", "offcuts"]
    expect (texts("panels/G1/G1-A"), texts("panels/G1/offcuts")) == others
  })
}

test "whatever fails, another run finishes the cut of a sheet that has a format" with scenarios {
  set_time_limit(120s)
  with_formatted_sample(plain => {
    _ = simulate(() => run_command(cut_sample))
    if each(true, false) { power_loss() }

    expect run_command(cut_sample).exit_code == 0
    expect names_in("sheets").is_empty() and texts("panels", outside: history) == plain
    expect text_of("panels/G1/offcuts/cut-from/G1/aoi/defects.csv") == sample_table
  })
}

test "whatever fails, a broken panel gets no folder, and the same command finishes the cut"
    with scenarios {
  set_time_limit(120s)
  with_sample(() => {
    command = broken_flags(each("G1-A", "G1-A G1-B").words().list()) + cut_sample
    expect run_command(command.replace("panels", "calm")).exit_code == 0
    write_sheet("sheets/G1")

    _ = simulate(() => run_command(command))
    if each(true, false) { power_loss() }
    expect not entries_in("panels").any(entry => entry.name.contains("G1-A"))
    everything =
      texts("sheets", outside: drafts).values() + texts("panels", outside: drafts).values()
    for (_, text) in samples.usual.files() { expect everything.has(text) }

    expect run_command(command).exit_code == 0
    power_loss()
    expect names_in("sheets").is_empty() and texts("panels") == texts("calm")
  })
}
